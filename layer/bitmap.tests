test "it agrees with a sorted list" (changes: List<(TabletId, Bool)>, probe: TabletId) {
  var bitmap = Bitmap.new(), members = List<TabletId>()
  for (tablet, is_member) in changes {
    bitmap.set(tablet, is_member)
    members.retain(member => member != tablet)
    if is_member { members.push(tablet) }
    members.sort()

    expect bitmap.has(tablet) == is_member and bitmap.has(probe) == members.has(probe)
    expect bitmap.first() == members.first() and bitmap.last() == members.last()
    expect bitmap.first_after(probe) == members.first_where(member => member > probe)
  }
}

test "each tablet is found when it's alone, and gone when it's cleared" {
  var bitmap = Bitmap.new()
  for tablet in 0..max_tablets {
    bitmap.set(tablet, true)
    expect bitmap.first() == tablet and bitmap.last() == tablet
    expect bitmap.first_after(tablet) is none
    expect tablet == 0 or bitmap.first_after(tablet - 1) == tablet
    expect bitmap.bytes()[tablet / 8] == 1 << (tablet % 8)

    bitmap.set(tablet, false)
    expect bitmap.first() is none and bitmap.last() is none
  }
}
