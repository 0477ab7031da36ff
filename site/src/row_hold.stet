// A question closes if the button that asked it leaves the screen, as it would if its row moved to
// another page. So each button that asks from the table of offers first holds the rows in place.
import runs { OnExit }

var holds = 0

pub live is_held = @holds > 0

// The hold lasts until the result is dropped, so keep that until the last question is answered.
pub fn hold_rows() -> OnExit {
  @holds += 1
  on_exit(() => { @holds -= 1 })
}
