import test_tabs { open_tab, role, wait }
import ../helpers/hearing { QuietSpeaker, notes_heard, start_playing }
import ../helpers/page { now_shown }
import ../sound/speaker { Speaker }

with test_tabs, Speaker = QuietSpeaker {}

test "while the song plays, editing a duckling that's at home doesn't make it sing" {
  tab = start_playing()
  wait(1s)
  tab.click(role(:tab, "Moss"))
  tab.click("G5, step 2")
  tab.click("Make up a part")
  tab.type("Sings", "Quack")
  wait(1s)
  heard = notes_heard()
  expect heard.size == 6 and heard.all(note => note is :plop | :tone(:marimba, ..))
}

test "Hear this part sounds it once at the brood's tempo, changes nothing, and waits for a pause" {
  tab = open_tab("/")
  tab.click(role(:tab, "Moss"))
  tab.click("Hear this part")
  sung = Speaker.sing.calls.map(call => call.args).filter(step => not step.notes.is_empty())
  expect notes_heard().size == 4 and notes_heard().all(note => note.voice() == :bells)
  expect sung.map(step => (1.0 + (step.due - sung[0].due) * 112.0 / 15.0).round_to(3))
    == [1.0, 4.0, 7.0, 13.0]
  expect sung.all(step => step.step_seconds == 15.0 / 112.0)

  wait(3s)
  expect notes_heard().size == 4
    and now_shown(tab) == "Ready 0 in the pond"
    and tab.is_disabled("Undo")
  tab.click("Play")
  expect tab.is_disabled("Hear this part")
}
