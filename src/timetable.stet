// Puts a plan's refills in the order that they come.
import ./plan { Refill }

pub data Delivery { at: Moment, amount: Int }

pub data Timetable { booked: List<Delivery> }

pub fn Timetable.new(refills: [Refill]) -> Timetable {
  booked = refills.map(refill => Delivery { at: refill.at, amount: refill.amount })
  Timetable { booked: booked.sorted_by(delivery => delivery.at) }
}

pub fn Timetable.has_any_by(self, at: Moment) -> Bool { @booked.any(delivery => delivery.at <= at) }
