// The six people whom a call can ring.
import icons { Drawing }
import ./wiring { Socket }

pub table Subscriber | icon: Drawing     | greeting: Str {
  doctor             | icons.stethoscope | "Surgery. Is it the knee again?"
  baker              | icons.croissant   | "Bakery! Be quick, I’ve buns in."
  tailor             | icons.scissors    | "Mmf. Sorry, a mouthful of pins."
  florist            | icons.flower_2    | "Roses? What have you done this time?"
  banker             | icons.landmark    | "Whatever it is, the answer is no."
  vicar              | icons.church      | "Vicarage. Is this a call or a calling?"
}

pub fn subscriber_at(socket: Socket) -> Subscriber { Subscriber.all[socket - 1] }
