// What the boss has to say. Each week tells the same story, about different goods and people.
//
// In a phrase, "kind/recent" is a choice of one word, and "$goods", "$client" and "$staff" stay the
// same all week, which makes them worth teaching. A test checks that the typist knows every word.
import json { Json }

pub table Day | title: Str  | subject: Str      | greeting: Str {
  monday      | "Monday"    | "The sales pitch" | "Pencil ready? I smell a customer."
  tuesday     | "Tuesday"   | "A slight delay"  | "They ordered! Now, has anyone seen the stock?"
  wednesday   | "Wednesday" | "The complaint"   | "It arrived, and still they aren't happy."
  thursday    | "Thursday"  | "Money is owed"   | "They haven't paid! I shall be very firm indeed."
  friday      | "Friday"    | "All is forgiven" | "They've bought us. Quick, something friendly."
}

pub Day is Json

pub const goods: List<Text> = [
  "umbrellas", "trombones", "mattresses", "trousers", "chandeliers", "wheelbarrows", "radiators",
  "carpets", "doorknobs", "staplers", "harpoons", "periscopes",
]

pub const clients: List<Text> = [
  "Mr Partridge", "Mrs Butterworth", "Colonel Chandler", "Doctor Hopkins", "Lady Harrington",
  "Professor Goldsmith", "Mrs Pickering", "Captain Babcock", "Mr Carpenter", "Miss Dunlop",
]

pub const staff: List<Text> = ["foreman", "chairman", "accountant", "engineer", "treasurer"]

pub const sign_offs: List<Text> = [
  "Yours faithfully/sincerely/truly/respectfully,",
  "With kind/warm/cordial regards,",
  "Your humble/obedient/loyal servant,",
]

pub data Script { openings: List<Text>, middles: List<Text>, closings: List<Text> }

pub fn script_for(day: Day) -> Script {
  match day {
    :monday => pitch
    :tuesday => delay
    :wednesday => complaint
    :thursday => demand
    :friday => merger
  }
}

const pitch = Script {
  openings: [
    "Thank you for your kind/recent inquiry about our $goods.",
    "It is my pleasure/privilege to introduce our latest $goods.",
    "I understand that your company/department requires $goods.",
    "Allow me to present our spring/autumn catalog of $goods.",
  ],
  middles: [
    "Every customer receives the personal attention of our $staff.",
    "We offer a generous/handsome discount on bulk orders.",
    "Our products are admired/trusted by the finest families.",
    "Each one is inspected/polished and approved by our $staff.",
    "No competitor can match our prices or our reputation.",
  ],
  closings: [
    "I enclose a sample/brochure for your consideration.",
    "Our salesman will call at your earliest convenience.",
    "Please return the coupon with a modest deposit.",
    "We look forward to your valued custom.",
  ],
}

const delay = Script {
  openings: [
    "I regret that your shipment of $goods has been delayed/mislaid.",
    "We acknowledge your order for forty/sixty cartons of $goods.",
    "There has been a slight difficulty/confusion with your $goods.",
    "Your $goods were dispatched to the wrong address/continent.",
  ],
  middles: [
    "Our $staff is searching the warehouse/basement at this moment.",
    "The fault lies entirely with the railway/supplier.",
    "Demand has exceeded the capacity of our factory.",
    "I have discussed the matter firmly with our $staff.",
    "The freight was last observed leaving the harbor/depot.",
  ],
  closings: [
    "We expect delivery before the end of the quarter/season.",
    "Please accept our apologies for the inconvenience.",
    "Your patience is a credit to your profession.",
    "There is no cause for concern or cancellation.",
  ],
}

const complaint = Script {
  openings: [
    "I was distressed/astonished to receive your complaint about our $goods.",
    "Your remarks concerning our $goods have been passed to the board/committee.",
    "We cannot accept that the $goods arrived in poor condition.",
    "Thank you for returning the remains of the $goods.",
  ],
  middles: [
    "Our $staff has examined the damage and blames the climate/packaging.",
    "The guarantee does not cover ordinary/outdoor use.",
    "A certain amount of smoke/rattling is perfectly normal.",
    "The instructions are printed clearly on the bottom/carton.",
    "In thirty years of business we have never issued a refund.",
    "Several satisfied customers have made a complete recovery.",
  ],
  closings: [
    "As a gesture of goodwill, I enclose a calendar/voucher.",
    "Kindly address further correspondence to our $staff.",
    "Management now considers the matter closed.",
    "A replacement can be supplied at the usual price.",
  ],
}

const demand = Script {
  openings: [
    "Our records show that your account for the $goods is overdue/outstanding.",
    "This is our final reminder concerning payment for the $goods.",
    "I must draw your attention to our invoice for the $goods.",
    "Your check for the $goods has been returned by the bank.",
  ],
  middles: [
    "The balance now stands at nine hundred dollars, plus interest/postage.",
    "Our $staff has telephoned your office/residence on several occasions.",
    "We are a business, and not a charitable institution.",
    "The directors take a grave view of your conduct/silence.",
    "I have been obliged to postpone my annual vacation/conference.",
    "Your credit is suspended until further notice.",
  ],
  closings: [
    "Unless you settle promptly, we shall consult our lawyers.",
    "Failing that, our $staff will collect the $goods in person.",
    "I trust that legal proceedings will not be necessary.",
    "Please remit the total by return of post.",
  ],
}

const merger = Script {
  openings: [
    "I am delighted/honored to learn that you have purchased our company.",
    "Congratulations on your appointment as our new president/proprietor.",
    "The shareholders have approved your generous offer for the firm.",
    "May I be the first to welcome the merger of our two corporations.",
  ],
  middles: [
    "Please disregard my previous letter, which was written by our $staff.",
    "I have always admired your judgment/leadership in financial matters.",
    "Together we shall dominate the international market in $goods.",
    "Any small misunderstanding about the $goods is best forgotten.",
    "Our profits/prospects have never been more promising.",
    "The entire staff is celebrating with appropriate restraint.",
  ],
  closings: [
    "I remain available to discuss my promotion/pension/salary.",
    "Do join me for luncheon at the club to sign the contract.",
    "I hope to continue in my present position for many years.",
    "I enclose my photograph and excellent references.",
  ],
}
