// Why a group stopped. A number is a hoist's index in the rig.
pub type Cause =
  | arrived
  | requested
  | slack_chain(Size)
  | overload(Size)
  | out_of_level(Tilt)
  | load_shifted(Size)
  | stalled(Size)
  | off_course(Size)
  | torque_while_off(Size)
  | torque_not_proved(Size)
  | torque_lost(Size)
  | brake_not_open(Size)
  | brake_not_closed(Size)
  | slipped(Size)
  | set_down(Size)

// The lowest hoist and the highest.
pub data Tilt { low: Size, high: Size }

pub fn Cause.is_fault(self) -> Bool { self is not :arrived | :requested | :set_down(_) }

pub Cause is Shown {
  fn text(self) -> Text {
    match self {
      :arrived => "the frame has arrived"
      :requested => "a stop was requested"
      :slack_chain(hoist) => "hoist {hoist}'s chain is slack"
      :overload(hoist) => "hoist {hoist} is overloaded"
      :out_of_level(tilt) => "hoist {tilt.high} is too far above hoist {tilt.low}"
      :load_shifted(hoist) => "hoist {hoist}'s load has shifted"
      :stalled(hoist) => "hoist {hoist}'s counter shows no headway"
      :off_course(hoist) => "hoist {hoist} is too far from the shared position"
      :torque_while_off(hoist) => "hoist {hoist} shows torque while its motor is off"
      :torque_not_proved(hoist) => "hoist {hoist}'s motor didn't prove that it can hold the load"
      :torque_lost(hoist) => "hoist {hoist}'s motor has let go of the load"
      :brake_not_open(hoist) => "hoist {hoist}'s brake wasn't open when it should have been"
      :brake_not_closed(hoist) => "hoist {hoist}'s brake wasn't closed when it should have been"
      :slipped(hoist) => "hoist {hoist} has slipped from its resting height"
      :set_down(hoist) => "hoist {hoist} has set its load down"
    }
  }
}
