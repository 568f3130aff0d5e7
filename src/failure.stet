// Why a command stopped, in the operator's words. `not_started` means that nothing was sent.
// `incomplete` means that mail may have been, but that the run has to be repeated.
pub type Failure = not_started(Text) | incomplete(Text)
