// What one resend may spend.
import /src/ranges { Offset }
import ./sizes { Longest }

// Each request takes one command. All of its bytes count, even those that we already have.
pub data Budget { commands: Size, bytes: Offset }

pub fn Budget.is_spent(self) -> Bool { @commands == 0 or @bytes == 0 }

// The most bytes that its commands can ask for.
pub fn Budget.usable_bytes(self, longest: Longest) -> i128 {
  min(i128(@commands) * longest, i128(@bytes))
}
