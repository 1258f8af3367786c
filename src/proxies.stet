// Decides who may stand in for each unit at a meeting.
import csv
import time { Date }
import ./bylaws { ProxyRules }
import ./input { BadLine, People }
import ./roll { Roll }

pub data Proxy { unit: Text, holder: Text, signers: List<Text>, signed: Date, revoked: Date? }

pub table Defect | reason: Str {
  unsigned       | "the proxy lacks an owner's signature"
  postdated      | "the proxy was signed after the meeting"
  replaced       | "a later proxy replaced this one"
  revoked        | "the proxy was revoked"
  expired        | "the proxy had expired"
  outsider       | "only an owner may hold a proxy"
  over_limit     | "the holder has too many proxies"
}

pub data StandIns {
  holders: Map<Text, Text> = Map(),            // The one authorized stand-in, by unit.
  refused: Map<(Text, Text), Defect> = Map(),  // By unit and holder.
}

// What a proxy is judged against.
pub data Terms { roll: read Roll, rules: ProxyRules, meeting: Date }

spec fn is_authorized(proxy: Proxy, terms: Terms) -> Bool {
  unit = terms.roll.get(proxy.unit) else return false
  (any owner in unit.owners { proxy.signers.has(owner) })
    and (terms.rules.signed_by is :any_owner
      or every owner in unit.owners { proxy.signers.has(owner) })
    and proxy.signed <= terms.meeting
    and (if proxy.revoked is some(day) { terms.meeting < day } else { true })
    and (if terms.rules.valid_days is some(days) {
      time.days_between(proxy.signed, terms.meeting) <= days
    } else {
      true
    })
}

pub fn find_stand_ins(proxies: [Proxy], terms: Terms) -> StandIns {
  claim every unit, holder in result.holders {
    any proxy in proxies {
      proxy.unit == unit and proxy.holder == holder and is_authorized(proxy, terms)
    }
  }

  // The sort is stable, so of two proxies signed on one day, the one further down is the later.
  by_date = proxies.sorted_by(proxy => proxy.signed)
  var latest = Map<Text, Int>()
  for at, proxy in by_date {
    if signing_defect(proxy, terms) is none { latest[proxy.unit] = at }
  }

  owners = Set.of(terms.roll.values().flat_map(unit => unit.owners))
  var stand_ins = StandIns {}, held = Map<Text, Int>()
  for at, proxy in by_date {
    defect = signing_defect(proxy, terms)
      else lapse(proxy, terms, is_latest: latest.get(proxy.unit) == at)
      else holder_defect(terms.rules, owners.has(proxy.holder), held.get(proxy.holder) else 0)

    if defect is some(reason) {
      stand_ins.refused[(proxy.unit, proxy.holder)] = reason
    } else {
      stand_ins.holders[proxy.unit] = proxy.holder
      held.increment(proxy.holder)
    }
  }

  stand_ins
}

// A proxy with one of these defects never took effect, so it doesn't replace an earlier one.
fn signing_defect(proxy: Proxy, terms: Terms) -> Defect? {
  owners = terms.roll[proxy.unit].owners
  if not owners.any(owner => proxy.signers.has(owner)) { return :unsigned }
  if terms.rules.signed_by is :all_owners and not owners.all(owner => proxy.signers.has(owner)) {
    return :unsigned
  }

  if proxy.signed > terms.meeting { :postdated } else { none }
}

fn lapse(proxy: Proxy, terms: Terms, is_latest: Bool) -> Defect? {
  if not is_latest { return :replaced }
  if proxy.revoked is some(day) and day <= terms.meeting { return :revoked }

  age = time.days_between(proxy.signed, terms.meeting)
  if terms.rules.valid_days is some(days) and age > days { :expired } else { none }
}

fn holder_defect(rules: ProxyRules, is_owner: Bool, already_held: Int) -> Defect? {
  if rules.held_by is :owners and not is_owner { return :outsider }
  if rules.max_per_holder is some(limit) and already_held >= limit { :over_limit } else { none }
}

data ProxyRow { unit: Text, holder: Text, signed_by: Text, signed: Date, revoked: Date? }
ProxyRow is csv.Csv

pub fn read_proxies(text: Str, roll: Roll, edit people: People) -> List<Proxy> {
  var proxies = List<Proxy>()
  input.each_row<ProxyRow>(text, (row, line) => {
    if not roll.has(row.unit) {
      fail BadLine { line, reason: "unit {row.unit} isn't on the roll" }
    }

    holder = people.identify(row.holder, line)
    signers = row.signed_by.split(';')
      .filter(name => not name.is_blank())
      .map(name => people.identify(name, line))
    proxies.push(Proxy {
      unit: row.unit,
      holder,
      signers,
      signed: row.signed,
      revoked: row.revoked,
    })
  })

  proxies
}
