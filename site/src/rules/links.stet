// A whole plan as text for a link, which is how cousins pass their wishes round without a server.
import codec
import json { Json }
import ./as_shown { has_only_agreed_stays }
import ./closed { are_runs, is_open_for }
import ./dates { Span, Year, nights_in }
import ./division { Lengths, Stay, keep_the_rules }
import ./plans { Color, Household, Name, Plan, are_distinct }
import ./wishes { Wish }

data PackedHousehold { color: Color, name: Name, wishes: List<u8> }
PackedHousehold is Json

// A stay without the names of its fields, since a link may have a hundred of them.
type PackedStay = (Int, Int, Int)

data PackedPlan {
  cabin: Name,
  year: Year,
  lengths: Lengths,
  households: List<PackedHousehold>,
  agreed: List<PackedStay> = [],
  divided_around: List<PackedStay>? = none,
  closed: List<Span> = [],
}

PackedPlan is Json

// Links that have been sent depend on these two, so they mustn't change.
const wish_codes = [Wish.blank, Wish.welcome, Wish.longed_for, Wish.impossible]
const nights_per_byte = 4

// The wish that some packed bytes have for a night.
fn wish_at(bytes: [u8], night: Size) -> Wish {
  wish_codes[(bytes[night / nights_per_byte] >> (2 * (night % nights_per_byte))) & 3]
}

fn packed(painted: [Wish]) -> List<u8> {
  claim result.size == painted.size.ceil_div(nights_per_byte)
  claim every night, wish in painted { wish_at(result, night) == wish }

  var bytes = List.filled(painted.size.ceil_div(nights_per_byte), u8(0))
  for night, wish in painted {
    invariant bytes.size == painted.size.ceil_div(nights_per_byte)
    invariant every it in 0..painted.size {
      wish_at(bytes, it) == if it < night { painted[it] } else { Wish.blank }
    }

    code = wish_codes.find(wish) else panic("every wish has a code")
    bytes[night / nights_per_byte] |= u8(code << (2 * (night % nights_per_byte)))
  }

  bytes
}

fn unpacked(bytes: [u8], nights: Size) -> List<Wish>? {
  if bytes.size != nights.ceil_div(nights_per_byte) { return none }
  List.filled_by(nights, night => wish_at(bytes, night))
}

fn packed_stays(stays: [Stay]) -> List<PackedStay> {
  claim unpacked_stays(result) == stays

  stays.map(stay => (stay.household, stay.from, stay.to))
}

fn unpacked_stays(sent: [PackedStay]) -> List<Stay> {
  sent.map(((household, from, to)) => Stay { household, from, to })
}

fn packed_plan(plan: Plan) -> PackedPlan {
  claim unpacked_plan(result) == plan

  households = plan.households.map(it => PackedHousehold {
    color: it.color,
    name: it.name,
    wishes: packed(it.wishes),
  })

  prove every at, household in plan.households {
    unpacked(households[at].wishes, nights_in(plan.year)) == household.wishes
  }

  PackedPlan {
    cabin: plan.cabin,
    year: plan.year,
    lengths: plan.lengths,
    households,
    agreed: packed_stays(plan.agreed),
    divided_around: plan.divided_around.map(stays => packed_stays(stays)),
    closed: plan.closed,
  }
}

fn unpacked_households(sent: [PackedHousehold], nights: Size) -> List<Household>? {
  claim (result is none) == any it in sent { it.wishes.size != nights.ceil_div(nights_per_byte) }
  claim if result is some(found) {
    found.size == sent.size and every at, it in sent {
      found[at].color == it.color
        and found[at].name == it.name
        and found[at].wishes == unpacked(it.wishes, nights)
    }
  }

  var households = List<Household>()
  for household in sent {
    painted = try unpacked(household.wishes, nights)
    households.push(Household { color: household.color, name: household.name, wishes: painted })
  }

  households
}

fn unpacked_plan(sent: PackedPlan) -> Plan? {
  households = try unpacked_households(sent.households, nights_in(sent.year))
  if households.is_empty() or not are_distinct(households) { return none }
  agreed = unpacked_stays(sent.agreed)
  if not keep_the_rules(agreed, sent.lengths, households.map(it => it.wishes)) { return none }
  divided_around = sent.divided_around.map(stays => unpacked_stays(stays))
  if not has_only_agreed_stays(divided_around, agreed) { return none }
  if not are_runs(sent.closed, nights_in(sent.year)) { return none }
  if not agreed.all(stay => is_open_for(stay, sent.closed)) { return none }
  Plan {
    cabin: sent.cabin,
    year: sent.year,
    lengths: sent.lengths,
    households,
    agreed,
    divided_around,
    closed: sent.closed,
  }
}

pub fn write_link(plan: Plan) -> Text {
  // A link holds the whole plan.
  claim read_link(result) == plan

  codec.base64_url(json.encode(packed_plan(plan)))
}

// Returns none if the text isn't a whole plan, as when a mail program has cut a link short.
pub fn read_link(text: Str) -> Plan? {
  unpacked_plan(try json.try_decode<PackedPlan>(try (try codec.from_base64(text)).utf8()))
}

// The households in a link whose wishes differ from those here. One that has painted nothing is
// left out, since that's just a cousin whom the sender hadn't yet heard from.
pub fn news_in(sent: Plan, here: Plan) -> List<Household> {
  if sent.year != here.year { return [] }
  sent.households.filter(it => it.nights_painted() > 0 and here.named(it.name)?.wishes != it.wishes)
}

// The stays that are agreed in one plan and not in the other. A household is known by its name.
pub fn agreed_only_in(plan: Plan, other: Plan) -> List<Stay> {
  plan.agreed.filter(stay => {
    household = other.find(plan.households[stay.household].name) else return true
    plan.year != other.year or not other.agreed.has(Stay { ..stay, household })
  })
}

// A night in one year is never the same as one in another.
pub fn have_same_closed_nights(a: Plan, b: Plan) -> Bool {
  a.closed == b.closed and (a.year == b.year or a.closed.is_empty())
}

// Takes one household's wishes from a plan for the same year, and adds the household if it's new.
pub fn take_wishes(edit here: Plan, sent: Household) {
  // Nobody else's wishes are touched, and nor are the house rules or the closed nights.
  claim here.cabin == old here.cabin and here.year == old here.year
  claim here.lengths == old here.lengths and here.closed == old here.closed
  claim every at, household in old here.households {
    if old here.find(sent.name) != at { here.households[at] == household }
  }

  // No stay comes to be agreed, and one is released only if it has a night that's now impossible.
  claim every stay in here.agreed { (old here.agreed).has(stay) }
  claim every stay in old here.agreed {
    here.agreed.has(stay)
      == not here.households[stay.household].wishes[stay.from..stay.to].has(:impossible)
  }

  claim if succeeds { here.named(sent.name)?.wishes == sent.wishes }

  // A household that's already here is never refused, and never comes to be here twice.
  spec is_known = old here.find(sent.name) is not none
  claim if is_known {
    succeeds and here.households.size == old here.households.size
  }

  claim if fails { identical(here, old here) }

  if here.find(sent.name) is none { here.add_household(sent.name) }
  at = here.find(sent.name) else panic("the household has just been added")
  here.set_wishes(at, sent.wishes)
}
