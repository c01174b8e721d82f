// The reference sources. They're bright quasars and radio galaxies that southern arrays use.
import unicode
import ./position { Declination, Position, RightAscension }
import ./sky

pub data Calibrator { key name: Text, position: Position }

// A source's name is its position, cut off at the minute, and that's the position that is used.
const names = """
  J0010-4153 J0022+0014 J0024-4202 J0025-2602 J0059+0006 J0108+0134 J0137+3309 J0155-4048
  J0203-4349 J0210-5101 J0238+1636 J0240-2309 J0252-7104 J0303-6211 J0318+1628 J0323+0534
  J0329+2756 J0403+2600 J0405-1308 J0408-6545 J0409-1757 J0420-6223 J0423-0120 J0440-4333
  J0447-2203 J0453-2807 J0503+0203 J0521+1638 J0538-4405 J0609-1542 J0616-3456 J0632+1022
  J0725-0054 J0730-1141 J0735-1735 J0739+0137 J0745+1011 J0825-5010 J0828-3731 J0842+1835
  J0854+2006 J0906-6829 J1008+0730 J1051-2023 J1058+0133 J1120-2508 J1130-1449 J1154-3505
  J1215-1731 J1229+0203 J1239-1023 J1246-2547 J1256-0547 J1311-2216 J1318-4620 J1323-4452
  J1331+3030 J1337-1257 J1347+1217 J1424-4913 J1427-4206 J1445+0958 J1501-3918 J1512-0906
  J1517-2422 J1550+0527 J1605-1734 J1609+2641 J1619-8418 J1726-5529 J1733-1304 J1744-5144
  J1830-3602 J1833-2103 J1859-6615 J1911-2006 J1923-2104 J1924-2914 J1939-6342 J1951-2737
  J2007-1016 J2011-0644 J2052-3640 J2130+0502 J2131-1207 J2134-0153 J2147-8132 J2148+0657
  J2152-2828 J2158-1501 J2206-1835 J2212+0152 J2214-3835 J2225-0457 J2229-3823 J2232+1143
  J2236+2828 J2246-1206 J2253+1608
  """

// The real source is within this many degrees of that position.
pub const position_error = 0.3

pub const all: List<Calibrator> = names.words().list().map(named)

fn named(name: Str) -> Calibrator { from_name(name) else panic("{name} gives a position") }

// The name has to be in its plain form.
fn from_name(name: Str) -> Calibrator? {
  if name.size != 10 or name[0] != 'J' or name[5] is not '+' | '-' { return none }
  if name.bytes.count(byte => byte.is_digit()) != 8 { return none }
  Calibrator {
    name,
    position: Position {
      ra: try RightAscension.read("{name[1..3]}:{name[3..5]}"),
      dec: try Declination.read("{name[5..8]}:{name[8..10]}"),
    },
  }
}

// What a target's Calibrator field says. One that she names needn't be on the list.
pub type Choice = blank | named(Calibrator)

pub Choice is Shown {
  fn text(self) -> Text {
    if self is :named(calibrator) { calibrator.name } else { "" }
  }
}

pub Choice is FromText {
  misfit = "must be blank, or a real position written as in J0334-4008: J, hours and minutes, a sign, then degrees and minutes"

  fn read(text: Str) -> Choice? {
    name = unicode.trim(text).replace("j", "J").replace("−", "-").replace("–", "-")
    if name.is_empty() { return Choice.blank }
    Choice.named(try from_name(name))
  }
}

// The calibrators that a target with this choice may be given.
pub fn Choice.candidates(self) -> List<Calibrator> {
  if self is :named(calibrator) { [calibrator] } else { all }
}

pub fn Calibrator.degrees_from(self, place: Position) -> F64 {
  sky.degrees_between(@position, place)
}

// A key to sort by, with the nearest first. It isn't rounded, since that would make ties.
pub fn Calibrator.rank_for(self, place: Position) -> u64 {
  sky.angle_between(@position, place).ordered_bits()
}

// A target that's this close may be the calibrator itself, and can't be its own reference.
pub fn Calibrator.may_be_at(self, place: Position) -> Bool {
  @degrees_from(place) <= position_error
}

pub fn Calibrator.can_serve(self, place: Position, reach: Int) -> Bool {
  position_error < @degrees_from(place) <= F64(reach)
}

// The nearest that's surely another source.
pub fn nearest(place: Position) -> Calibrator {
  all.filter(it => not it.may_be_at(place)).min_by(it => it.rank_for(place))
    else panic("there are calibrators")
}

// Those that can serve a target here, with the nearest first.
pub fn near(place: Position, reach: Int, among: [Calibrator] = all) -> List<Calibrator> {
  claim every it in result { among.has(it) and it.can_serve(place, reach) }
  claim every it in among {
    if it.can_serve(place, reach) { result.has(it) }
  }

  among.filter(it => it.can_serve(place, reach)).sorted_by(it => it.rank_for(place))
}
