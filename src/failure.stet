// Why a run can't finish. Each case holds the message for the user.
pub type Failure = bad_input(Text) | write_failed(Text)
