// Steps on the way to the laws in everybody_in_laws.stet.
part of everybody_in_laws

proof fn finds_the_topped_up(press: Press, name: Name) {
  require press.is_real()
  claim if find(press.before, name) is some(was) {
    find(press.after, name) is some(now) and is_topped_up(now, was, press.song, press.bar)
  } else {
    find(press.after, name) is none
  }
}
