// A belfry for tests, which makes no sound and can say what it was asked to ring.
import ../rules/notes { Note, spell }
import ../state/belfry { Belfry }

pub data Listener {}

pub Listener is Belfry {
  fn wake(self) {}
  fn ring(self, _bell: Note, _frame_ms: F64?, _delay_ms: F64) {}
  fn damp(self) {}
}

pub fn heard() -> Text { spell(Belfry.ring.calls.map(call => call.args.bell)) }
