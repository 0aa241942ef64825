// Who sits in each seat, and what management thinks of them.
import ./loads { Load }
import ./scatter { scatter }
import ./seating { Seat }

const given_names = words_of("""
  Abigail Ade Agnes Alan Amara Anil Barbara Bernard Beatriz Carol Chen Clive Colin Dagny Denise
  Derek Dolores Emeka Enid Farah Fergus Gail Gordon Hamid Hilary Ingrid Ivan Janet Joaquín Keiko
  Keith Lakshmi Lionel Malcolm Maureen Mei Nadia Neville Olga Omar Pam Priya Rafael Rhoda Sanjay
  Sheila Tomasz Trevor Wanda Yusuf
  """)

const family_names = words_of("""
  Abbott Adeyemi Alvarez Andersen Applegate Banerjee Barlow Bianchi Blenkinsop Boateng Bramble
  Castillo Chaudhry Choi Crabtree Dimmock Dubois Dunn Eccles Eze Fairweather Ferreira Finch Fujita
  Garcia Goodbody Grimsby Gupta Haddad Higgins Hoffmann Horvat Ibrahim Inchbald Ito Jankowski
  Jellicoe Kaplan Kettle Kim Kowalczyk Lindqvist Lumley Mackenzie Mbeki Mendoza Moss Murphy Nakamura
  Nettles Nguyen Novak Oakes Okafor Ortiz Papadakis Parsnip Patel Petrov Plimpton Quigley Rahman
  Ramsbottom Rossi Santos Singh Sprout Tanaka Thistle Tran Underhill Usman Varga Vickers Walsh Wang
  Whitlow Yilmaz Young Zhou
  """)

const initials = "ABCDEFGHIJKLMNOPQRSTUVWYZ"

const ranks = words_of("Junior Senior Acting Deputy Regional Interim Associate Principal")
const fields = words_of("Rotation Alignment Turnover Outreach Continuity Swivel Compliance Payroll")
const roles = words_of("Analyst Officer Clerk Liaison Coordinator Specialist Lead Auditor")

const praise: List<Text> = [
  "A well-rounded colleague.",
  "Always comes around in the end.",
  "Sees every side of an issue.",
  "Circles back without being asked.",
  "Has never lost momentum.",
  "Excellent turnaround time.",
  "Keeps work at arm's length.",
  "Reaches out constantly.",
  "Pivots readily.",
  "Faces the customer four times a minute.",
  "Completed a 360 review unprompted.",
  "Quietly revolutionary.",
  "Stays centered under pressure.",
  "Takes turns.",
  "Brings a fresh angle to every meeting.",
  "Balances competing priorities.",
]

const concerns: List<Text> = [
  "Lacks a clear direction.",
  "Is not going anywhere.",
  "Turns their back on the team at times.",
  "Eye contact is intermittent.",
  "Has their hands full.",
  "Tends to repeat themselves.",
  "Has asked what the company does.",
  "Squeaks.",
  "Struggles to let things go.",
  "Expression gives no cause for concern.",
  "Has declined a standing desk.",
]

table remarks_on(load: Load) -> List<Text> {
  :staplers => ["Holds things together.", "Could take on more.", "One stapler is not theirs."]
  :coffee   => ["Has yet to pour a cup.", "Denies that one is decaf.", "Spillage is within targets."]
  :phones   => ["Has two callers on hold.", "The cords are a concern.", "Never picks up."]
  :binders  => ["Has read neither stack.", "Upholds company policy.", "Is still carrying last quarter."]
  :cakes    => ["Won't say who is leaving.", "A cherry is unaccounted for.", "Has cake, may not eat it."]
  :trophies => ["Won neither trophy.", "Carries past success well.", "Mentions the trophies."]
  :monitors => ["Monitors the situation.", "Asked for a second screen.", "Is waiting to hear from IT."]
  :goldfish => ["Has two direct reports.", "The fish have gone to HR.", "Makes waves."]
  :ferns    => ["Shows organic growth.", "The ferns have seniority.", "Is watered on Fridays."]
}

fn words_of(text: Str) -> List<Text> { text.words().list().map(word => Text(word)) }

fn pick(choices: [Text], seat: Seat, topic: Int) -> Text {
  choices[scatter(seat, topic, choices.size)]
}

// A seat's number is read as three digits, one for each part of the name. Each digit is shifted by
// a hash of the other two, which could be undone, so no two seats get the same name.
pub fn name(seat: Seat) -> Text {
  rest = seat / given_names.size
  top = rest / family_names.size
  given = (seat + scatter(rest, 10, given_names.size)) % given_names.size
  family = (rest + scatter(given, top, family_names.size)) % family_names.size
  initial = (top + scatter(given, family, initials.size)) % initials.size
  "{given_names[given]} {Char(initials[initial])}. {family_names[family]}"
}

pub fn job_title(seat: Seat) -> Text {
  "{pick(ranks, seat, 11)} {pick(fields, seat, 12)} {pick(roles, seat, 13)}"
}

pub fn review(seat: Seat, load: Load) -> Text {
  "{pick(praise, seat, 14)} {pick(remarks_on(load), seat, 15)} {pick(concerns, seat, 16)}"
}

test "all hundred thousand have names of their own" {
  expect Set.of(List.filled_by(seating.headcount, seat => name(seat))).size == 100_000
}
