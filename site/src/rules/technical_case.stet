// The document that justifies the hours. The page and the text download both show this.
import fields
import ./booking { Booking }
import ./budget { Budget }
import ./calendar { Season, date_text, length_text, year_text }
import ./exposure
import ./instrument
import ./names { Names }
import ./plan { Plan }
import ./proposal { Proposal }
import ./session { Session }
import ./target { Target }
import ./wording

// `lead` is set in bold, ahead of the rest. A group's paragraph is followed by a table of
// `members`.
pub data Paragraph { lead: Text = "", body: Text, members: List<MemberLine> = [] }

pub data MemberLine {
  id: Text,
  name: Text,
  position: Text,
  signal: Text,
  significance: Text,
  exposure: Text,
}

pub MemberLine is fields.Fields

pub data Line {
  id: Text,
  label: Text,
  sessions: Text,
  exposure: Text,
  calibration: Text,
  turning: Text,
  requested: Text,
}

pub Line is fields.Fields

pub data Section { key title: Text, paragraphs: List<Paragraph> = [], lines: List<Line> = [] }

pub data Case { heading: Text, byline: Text, sections: List<Section> }

// Whether each column has its own total of just these sessions.
spec fn Line.shows(self, sessions: [Session]) -> Bool {
  any spent: Budget {
    spent.is_total_of(sessions)
      and @sessions == "{spent.sessions}"
      and @exposure == length_text(spent.exposure)
      and @calibration == length_text(spent.calibration)
      and @turning == length_text(spent.turning)
      and @requested == length_text(spent.requested)
  }
}

spec fn are_by_season(lines: [Line], planned: Plan) -> Bool {
  lines.size >= 4 and every i, season in Season.all {
    lines[i].label == "{season.label}, {season.months}"
      and lines[i].shows(budget.starting_in(season, planned.sessions))
  }
}

pub fn write(proposal: Proposal, planned: Plan) -> Case {
  // The main table has a line for each season, and then their total.
  claim any section in result.sections {
    section.title == "Hours by season"
      and section.lines.size == 5
      and are_by_season(section.lines, planned)
      and section.lines[4].shows(planned.sessions)
  }

  (bookings, names) = (planned.bookings(), Names(proposal.targets))
  total = line("total", "Total", Budget.of(planned.sessions))
  sections = [
    Section { title: "Aim", paragraphs: paragraphs_of(proposal.aim) },
    Section { title: "Request", paragraphs: [Paragraph { body: request(planned) }] },
    Section { title: "Hours by season", lines: season_lines(planned) + [total] },
    Section {
      title: "Hours by target",
      lines: if bookings.is_empty() {
        []
      } else {
        bookings.map(it => target_line(it, names)) + [total]
      },
    },
    Section {
      title: "Targets",
      paragraphs: bookings.map(it => if it.is_group() {
        justify_group(it, names)
      } else {
        justify(it, names)
      }),
    },
    Section { title: "Not requested", paragraphs: flags(planned, names) },
    Section { title: "Method", paragraphs: wording.method.map(body => Paragraph { body }) },
  ]
  credits = [proposal.investigator.trim(), instrument.name, year_text(planned.year)[..]]

  Case {
    heading: proposal.heading(),
    byline: credits.filter(part => not part.is_empty()).join(" · "),
    sections: sections.filter(section => section.paragraphs.size + section.lines.size > 0),
  }
}

fn paragraphs_of(text: Str) -> List<Paragraph> {
  text.lines().filter(part => not part.is_blank()).map(part => Paragraph { body: part.trim() })
}

fn request(planned: Plan) -> Text {
  total = Budget.of(planned.sessions)
  if total.sessions == 0 {
    return "No time is requested, since there's no target that can be observed."
  }

  booked = planned.entries.count(entry => not entry.is_flagged())
  "We request {length_text(total.requested)} ({total.requested.with_commas()} minutes), in {total.sessions.with_noun("session", "sessions")} on {booked.with_noun("target", "targets")}. That is {wording.parts_text(total)}."
}

fn line(id: Str, label: Str, spent: Budget) -> Line {
  Line {
    id,
    label,
    sessions: "{spent.sessions}",
    exposure: length_text(spent.exposure),
    calibration: length_text(spent.calibration),
    turning: length_text(spent.turning),
    requested: length_text(spent.requested),
  }
}

fn season_lines(planned: Plan) -> List<Line> {
  claim result.size == 4 and are_by_season(result, planned)

  seasons = budget.by_season(planned.sessions)
  Season.all.map(
    season => line(season.name, "{season.label}, {season.months}", seasons[Int(season)])
  )
}

fn target_line(booking: Booking, names: Names) -> Line {
  line("{booking.first().id}", booking.title(names), Budget.of(booking.sessions))
}

fn justify(booking: Booking, names: Names) -> Paragraph {
  target = booking.first()
  noise = exposure.noise_after(target.receiver, target.exposure())
  sentences = [
    "J2000 {target.position.ra} {target.position.dec}.",
    "A {target.sigma}σ detection of {target.flux_text()} in the {target.receiver.label} takes {length_text(target.exposure())} of exposure, which brings the noise down to {noise.to_fixed(2)} µJy.",
    wording.visibility(target, booking.year),
    wording.calibration(booking, target),
    timing(booking),
  ]
  Paragraph { lead: names.title(target), body: sentences.join(" ") }
}

fn justify_group(booking: Booking, names: Names) -> Paragraph {
  receiver = booking.first().receiver
  farthest = booking.members
      .map(member => booking.calibrator.degrees_from(member.position))
      .max_by(degrees => degrees.ordered_bits())
    else panic("it has a member")
  sentences = [
    "This group has {booking.members.size.with_noun("target", "targets")} in the {receiver.label}, with {length_text(Budget.of(booking.sessions).exposure)} of exposure in all.",
    "Its calibrator is {booking.calibrator.name}, which is {wording.degrees_text(farthest)} from the farthest member, and is visited after every round of {receiver.scan} minutes or less.{wording.credit(booking.first())}",
    timing(booking),
  ]
  Paragraph {
    lead: booking.title(names),
    body: sentences.join(" "),
    members: booking.members.map(member => member_line(member, names)),
  }
}

fn member_line(member: Target, names: Names) -> MemberLine {
  MemberLine {
    id: "{member.id}",
    name: names.title(member),
    position: "{member.position.ra} {member.position.dec}",
    signal: member.flux_text(),
    significance: "{member.sigma}σ",
    exposure: length_text(member.exposure()),
  }
}

fn timing(booking: Booking) -> Text {
  dates = booking.sessions.map(session => date_text(session.span.from))
  when = match dates {
    [only] => "one session, on {only}"
    else => "{dates.size} sessions, from {dates[0]} to {dates[dates.size - 1]}"
  }

  match booking.first().darkness {
    :any_time => "It needs no darkness, and is observed in {when}."
    :sun_down => "It is observed with the Sun down, in {when}."
    :full => "It is observed with the Sun at least 18° down, in {when}."
  }
}

fn flags(planned: Plan, names: Names) -> List<Paragraph> {
  planned.entries.filter_map(entry => match entry.outcome {
    :booked => none
    :flagged(problem) => some(Paragraph {
      lead: names.title(entry.target),
      body: wording.explain(problem, entry, planned, names),
    })
  })
}

pub fn Case.plain_text(self) -> Text {
  var blocks: List<Text> = ["{@heading}\n{@byline}"]
  for section in @sections {
    blocks.push(section.title.upper_ascii())
    for paragraph in section.paragraphs {
      blocks.push(
        if paragraph.lead.is_empty() {
          paragraph.body
        } else {
          "{paragraph.lead}: {paragraph.body}"
        }
      )

      if not paragraph.members.is_empty() {
        blocks.push(paragraph.members.map(it => it.plain_text()).join("\n"))
      }
    }

    if not section.lines.is_empty() {
      blocks.push(section.lines.map(it => it.plain_text()).join("\n"))
    }
  }

  "{blocks.join("\n\n")}\n"
}

fn Line.plain_text(self) -> Text {
  "{@label}: {@requested} = {@exposure} exposure + {@calibration} calibration + {@turning} turning"
}

fn MemberLine.plain_text(self) -> Text {
  "{@name}: J2000 {@position}, {@signal} at {@significance}, {@exposure} exposure"
}
