part of staff

// No edit moves two notes to one place, so it can't make two slurs the same.
proof fn slurs_stay_distinct(slurs: [Slur], applied: Step) {
  require slurs.all_distinct(slur => slur)
  require every slur in slurs { follow_slur(slur, applied) returns _ }
  claim slurs.filter_map(slur => follow_slur(slur, applied)).all_distinct(slur => slur)

  last = slurs.last() else return
  earlier = slurs[..slurs.size - 1]
  slurs_stay_distinct(earlier, applied)
  if follow_slur(last, applied) is some(moved) {
    prove every slur in earlier { follow_slur(slur, applied) != moved }
    distinct_push(earlier.filter_map(slur => follow_slur(slur, applied)), moved, slur => slur)
  }
}
