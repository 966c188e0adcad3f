// These words are all that an operator sees of a stop.

fn words(cause: Cause) -> Text { "{cause}" }

test words {
  :arrived                                => "the frame has arrived"
  :requested                              => "a stop was requested"
  :slack_chain(1)                         => "hoist 1's chain is slack"
  :overload(2)                            => "hoist 2 is overloaded"
  :out_of_level(Tilt { low: 3, high: 4 }) => "hoist 4 is too far above hoist 3"
  :load_shifted(5)                        => "hoist 5's load has shifted"
  :stalled(6)                             => "hoist 6's counter shows no headway"
  :off_course(7)                          => "hoist 7 is too far from the shared position"
  :torque_while_off(8)                    => "hoist 8 shows torque while its motor is off"
  :torque_not_proved(9)                   => "hoist 9's motor didn't prove that it can hold the load"
  :brake_not_open(10)                     => "hoist 10's brake wasn't open when it should have been"
  :brake_not_closed(11)                   => "hoist 11's brake wasn't closed when it should have been"
  :torque_lost(12)                        => "hoist 12's motor has let go of the load"
  :slipped(13)                            => "hoist 13 has slipped from its resting height"
  :set_down(14)                           => "hoist 14 has set its load down"
}
