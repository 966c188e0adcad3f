// Why a group stopped. A number is a hoist's index in the rig.
pub type Cause = slack_chain(Size) | overload(Size) | out_of_level(Tilt)

// The lowest hoist and the highest.
pub data Tilt { low: Size, high: Size }

pub Cause is Shown {
  fn text(self) -> Text {
    match self {
      :slack_chain(hoist) => "hoist {hoist}'s chain is slack"
      :overload(hoist) => "hoist {hoist} is overloaded"
      :out_of_level(tilt) => "hoist {tilt.high} is too far above hoist {tilt.low}"
    }
  }
}
