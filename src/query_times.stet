// What the times in a query mean, for a field's own forecast and findings and for a proposal's.
import server/http
import ./calendar { Time, week }

// When one correction is made.
pub data Correction is http.Query { corrected_at: Time? = none }

pub fn Correction.time(self) -> Time { @corrected_at else calendar.now() }

// Any 53 weeks have both changes of the clocks.
pub type Weeks = Int where 1 <= it <= 53

// When the corrections might be made.
pub data Span is http.Query { from: Time? = none, weeks: Weeks = 53 }

// It has the minute `from`, and not `until`.
pub data Period { from: Time, until: Time }

pub fn Span.period(self) -> Period { Period.of(@from else calendar.now(), @weeks) }

// Weeks are counted in real minutes, whatever the clocks do.
pub fn Period.of(from: Time, weeks: Weeks) -> Period {
  Period { from, until: Time { minute: from.minute + weeks * week } }
}
