// Who could bathe one pet or do its table work, and when, around a fixed list of obstacles.
part proofs/crew

import ./appointments { Appointment, Stage }
import ./clock { Minutes, Span }
import ./minute_set { MinuteSet, is_within_day }
import ./obstacles { Obstacle, are_in_salon, is_groomer_free }
import ./salon { Kind, Salon }
import ./timetable { Stay, may_staff }

// Each list has every groomer's openings for that work.
pub type Crew { salon: read Salon, baths: List<MinuteSet>, tables: List<MinuteSet> }
  claim every set in @baths { is_within_day(set) }
  claim every set in @tables { is_within_day(set) }

fn Crew.openings(self, kind: Kind) -> [MinuteSet] {
  if kind is :tub { @baths[..] } else { @tables[..] }
}

// Whether a stay from `start` to `end`, in a station of this kind, could have this groomer.
pub spec fn Crew.allows(self, kind: Kind, groomer: Size?, start: Int, end: Int) -> Bool {
  if @salon.needs_groomer(kind) {
    groomer is some(index)
      and index < @openings(kind).size
      and @openings(kind)[index].contains_all(start, end)
  } else {
    groomer is none
  }
}

pub spec fn Crew.can_staff(self, kind: Kind, start: Int, end: Int) -> Bool {
  not @salon.needs_groomer(kind) or any open in @openings(kind) { open.contains_all(start, end) }
}

// Whether it allows just what the rules and the obstacles do.
pub spec fn Crew.is_for(self, salon: Salon, pet: Appointment, in_the_way: [Obstacle]) -> Bool {
  @salon == salon and every kind: Kind {
    if @salon.needs_groomer(kind) {
      @openings(kind).size == salon.groomers().size and every groomer in 0..@openings(kind).size {
        every minute: Int {
          @openings(kind)[groomer].contains(minute)
            == (salon.groomers()[groomer].may_do(pet, kind, minute)
              and is_groomer_free(in_the_way, groomer, minute))
        }
      }
    }
  }
}

pub fn Crew.new(salon: Salon, pet: Appointment, in_the_way: [Obstacle]) -> Crew {
  proved require are_in_salon(salon, in_the_way)
  claim result.is_for(salon, pet, in_the_way)
  claim never panics

  if salon.staff is none { return Crew { salon, baths: [], tables: [] } }
  Crew {
    salon,
    baths: obstacles.groomer_openings(salon, pet, :tub, in_the_way),
    tables: obstacles.groomer_openings(salon, pet, :grooming, in_the_way),
  }
}

const any_time = MinuteSet.of(Span { start: 0, end: clock.minutes_per_day })

// Keeps the times at which the stage could end with one groomer on it throughout.
pub fn Crew.keep_staffed(self, edit ends: MinuteSet, stage: Stage) {
  proved require stage.minutes > 0
  claim every end: Int {
    ends.contains(end)
      == ((old ends).contains(end) and @can_staff(stage.kind, end - stage.minutes, end))
  }

  claim never panics

  if not @salon.needs_groomer(stage.kind) { return }
  var staffed = MinuteSet.empty()
  for done, open in @openings(stage.kind) {
    invariant every end: Int {
      staffed.contains(end) == any i in 0..done {
        @openings(stage.kind)[i].contains_all(end - stage.minutes, end)
      }
    }

    staffed.add_end_times(any_time, open, stage.minutes)
  }

  ends = ends.intersection(staffed)
}

// Returns the first groomer who's free for the work, counting from `first` and wrapping around, or
// none if it needs nobody.
pub fn Crew.pick(self, kind: Kind, span: Span, first: Size) -> Size? {
  proved require span.start < span.end and @can_staff(kind, span.start, span.end)
  claim @allows(kind, result, span.start, span.end)
  claim never panics

  if not @salon.needs_groomer(kind) { return none }
  openings = @openings(kind)
  for groomer in first..openings.size {
    if openings[groomer].covers(span) { return groomer }
  }

  openings.find_where(open => open.covers(span)) else panic("someone is free for this time")
}
