// Decides who may stand in for each unit at a meeting.
import csv
import time { Date }
import ./bylaws { ProxyRules }
import ./csv_rows { BadLine }
import ./ids { Id }
import ./names { People }
import ./roll { Roll, find_unit }

pub data Proxy { unit: Text, holder: Text, signers: List<Text>, signed: Date, revoked: Date? }

// Rows that agree in these are about one proxy.
type Grant = (Text, Text, Date)

fn Proxy.grant(self) -> Grant { (@unit, @holder, @signed) }

pub table Defect | reason: Str {
  unsigned       | "the proxy lacks an owner's signature"
  postdated      | "the proxy was signed after the meeting"
  replaced       | "a later proxy replaced this one"
  revoked        | "the proxy was revoked"
  expired        | "the proxy had expired"
  outsider       | "only an owner may hold a proxy"
  over_limit     | "the holder has too many proxies"
}

pub data StandIns {
  holders: Map<Text, Text> = Map(),            // The one authorized stand-in, by unit.
  refused: Map<(Text, Text), Defect> = Map(),  // By unit and holder.
}

// What a proxy is judged against.
pub data Terms { roll: read Roll, rules: ProxyRules, meeting: Date }

pub fn find_stand_ins(proxies: [Proxy], terms: Terms) -> StandIns {
  // Every stand-in has a proxy that the owners authorized, that none of its rows has revoked, and
  // that they haven't replaced on a later day.
  claim every unit, holder in result.holders {
    any proxy in proxies {
      proxy.unit == unit
        and proxy.holder == holder
        and is_authorized(proxy, proxies, terms)
        and every other in proxies {
          if other.unit == unit and took_effect(other, terms) { other.signed <= proxy.signed }
        }
    }
  }

  // The stand-ins are exactly those whom the bylaws accept, so no good proxy is refused.
  claim are_stand_ins(result.holders, in_signing_order(proxies), terms)

  claim result.account_for(proxies)

  judge_in_order(in_signing_order(proxies), terms)
}

// Of two proxies signed on one day, the one further down the file is the later.
fn in_signing_order(proxies: [Proxy]) -> List<Proxy> {
  claim every later in 0..result.size {
    every at in 0..later { result[at].signed <= result[later].signed }
  }

  claim keeps_ties(result, proxies, (a, b) => a.signed < b.signed)

  proxies.sorted_by(proxy => proxy.signed)
}

fn judge_in_order(by_date: [Proxy], terms: Terms) -> StandIns {
  claim are_stand_ins(result.holders, by_date, terms)
  claim result.account_for(by_date)

  latest = find_latest(by_date, terms)
  revoked = find_revoked(by_date, terms.meeting)
  owners = all_owners(terms.roll)
  var stand_ins = StandIns {}, held = Map<Text, Int>()
  for at, proxy in by_date {
    invariant every unit, holder in stand_ins.holders {
      any i in 0..at {
        by_date[i].unit == unit and by_date[i].holder == holder and is_accepted(i, by_date, terms)
      }
    }

    invariant every i in 0..at {
      if is_accepted(i, by_date, terms) {
        stand_ins.holders.get(by_date[i].unit) == by_date[i].holder
      }
    }

    invariant every key, _ in stand_ins.refused {
      any i in 0..at { (by_date[i].unit, by_date[i].holder) == key }
    }

    invariant every i in 0..at {
      is_accepted(i, by_date, terms) or stand_ins.refused.has((by_date[i].unit, by_date[i].holder))
    }

    invariant if terms.rules.max_per_holder is some(limit) {
      every holder: Text {
        (held.get(holder) else 0) == min(limit, good_before(at, holder, by_date, terms))
      }
    }

    defect = signing_defect(proxy, terms)
      else lapse(proxy, terms, revoked, is_latest: latest.get(proxy.unit) == at)
      else holder_defect(terms.rules, owners.has(proxy.holder), held.get(proxy.holder) else 0)
    prove is_accepted(at, by_date, terms) == (defect is none)

    if defect is some(reason) {
      stand_ins.refused[(proxy.unit, proxy.holder)] = reason
    } else {
      stand_ins.holders[proxy.unit] = proxy.holder
      held.increment(proxy.holder)
    }
  }

  stand_ins
}

// The position of each unit's last proxy that took effect.
fn find_latest(by_date: [Proxy], terms: Terms) -> Map<Text, Int> {
  claim every at, proxy in by_date {
    if took_effect(proxy, terms) {
      (result.get(proxy.unit) == at) == not is_replaced(at, by_date, terms)
    }
  }

  var latest = Map<Text, Int>()
  for at, proxy in by_date {
    invariant every i in 0..at {
      if took_effect(by_date[i], terms) {
        latest.get(by_date[i].unit) is some(last)
          and i <= last < at
          and by_date[last].unit == by_date[i].unit
          and took_effect(by_date[last], terms)
      }
    }

    if signing_defect(proxy, terms) is none { latest[proxy.unit] = at }
  }

  latest
}

fn find_revoked(proxies: [Proxy], meeting: Date) -> Set<Grant> {
  claim every proxy in proxies {
    result.has(proxy.grant()) == is_revoked(proxy, proxies, meeting)
  }

  revoking = proxies.filter(row => row.revoked is some(day) and day <= meeting)
  Set.of(revoking.map(row => row.grant()))
}

fn all_owners(roll: Roll) -> Set<Text> {
  claim every name: Text { result.has(name) == owns_a_unit(name, roll) }

  Set.of(roll.values().flat_map(unit => unit.owners))
}

// A proxy with one of these defects never took effect, so it doesn't replace an earlier one.
fn signing_defect(proxy: Proxy, terms: Terms) -> Defect? {
  claim (result is none) == took_effect(proxy, terms)

  owners = terms.roll[proxy.unit].owners
  if not owners.any(owner => proxy.signers.has(owner)) { return :unsigned }
  if terms.rules.signed_by is :all_owners and not owners.all(owner => proxy.signers.has(owner)) {
    return :unsigned
  }

  if proxy.signed > terms.meeting { :postdated } else { none }
}

fn lapse(proxy: Proxy, terms: Terms, revoked: Set<Grant>, is_latest: Bool) -> Defect? {
  if not is_latest { return :replaced }
  if revoked.has(proxy.grant()) { return :revoked }

  age = time.days_between(proxy.signed, terms.meeting)
  if terms.rules.valid_days is some(days) and age > days { :expired } else { none }
}

fn holder_defect(rules: ProxyRules, is_owner: Bool, already_held: Int) -> Defect? {
  if rules.held_by is :owners and not is_owner { return :outsider }
  if rules.max_per_holder is some(limit) and already_held >= limit { :over_limit } else { none }
}

data ProxyRow { unit: Id, holder: Text, signed_by: Text, signed: Date, revoked: Date? }
ProxyRow is csv.Csv

pub fn read_proxies(text: Str, roll: Roll, edit people: People) -> List<Proxy> {
  var proxies = List<Proxy>()
  csv_rows.each_row<ProxyRow>(text, (row, line) => {
    unit = find_unit(row.unit, roll, line)
    if row.holder.has(';') {
      fail BadLine { line, reason: "the holder must be one name, with no semicolon" }
    }

    holder = people.identify(row.holder, line)
    signers = people.identify_in_cell(row.signed_by, line)
    proxies.push(Proxy { unit, holder, signers, signed: row.signed, revoked: row.revoked })
  })

  proxies
}

// The rest says which proxies the bylaws accept, for the claims. It uses none of the code above.
// `by_date` has the proxies in the order that they were signed.

// Somebody is a unit's stand-in, or was refused as one, exactly when they have a proxy for it.
pub spec fn StandIns.account_for(self, proxies: [Proxy]) -> Bool {
  every unit: Text {
    every holder: Text {
      (@holders.get(unit) == holder or @refused.has((unit, holder)))
        == any proxy in proxies { proxy.unit == unit and proxy.holder == holder }
    }
  }
}

// Each stand-in holds an accepted proxy, and each accepted proxy's holder is the stand-in.
spec fn are_stand_ins(holders: Map<Text, Text>, by_date: [Proxy], terms: Terms) -> Bool {
  (every unit, holder in holders {
    any at, proxy in by_date {
      proxy.unit == unit and proxy.holder == holder and is_accepted(at, by_date, terms)
    }
  })
    and every at, proxy in by_date {
      if is_accepted(at, by_date, terms) { holders.get(proxy.unit) == proxy.holder }
    }
}

// A holder who is over the limit keeps the earliest proxies.
spec fn is_accepted(at: Int, by_date: [Proxy], terms: Terms) -> Bool {
  proxy = by_date.get(at) else return false
  is_good(at, by_date, terms)
    and if terms.rules.max_per_holder is some(limit) {
      good_before(at, proxy.holder, by_date, terms) < limit
    } else {
      true
    }
}

spec fn good_before(end: Int, holder: Text, by_date: [Proxy], terms: Terms) -> Int {
  range_list(0, end).count(at => by_date.get(at)?.holder == holder and is_good(at, by_date, terms))
}

spec fn is_good(at: Int, by_date: [Proxy], terms: Terms) -> Bool {
  proxy = by_date.get(at) else return false
  is_authorized(proxy, by_date, terms)
    and not is_replaced(at, by_date, terms)
    and (terms.rules.held_by is :anyone or owns_a_unit(proxy.holder, terms.roll))
}

spec fn is_replaced(at: Int, by_date: [Proxy], terms: Terms) -> Bool {
  proxy = by_date.get(at) else return false
  any later, other in by_date {
    later > at and other.unit == proxy.unit and took_effect(other, terms)
  }
}

pub spec fn is_authorized(proxy: Proxy, proxies: [Proxy], terms: Terms) -> Bool {
  took_effect(proxy, terms)
    and not is_revoked(proxy, proxies, terms.meeting)
    and (if terms.rules.valid_days is some(days) {
      time.days_between(proxy.signed, terms.meeting) <= days
    } else {
      true
    })
}

// Any of a proxy's rows can revoke it, wherever that row is and whoever signed it.
spec fn is_revoked(proxy: Proxy, proxies: [Proxy], meeting: Date) -> Bool {
  any row in proxies {
    row.unit == proxy.unit
      and row.holder == proxy.holder
      and row.signed == proxy.signed
      and row.revoked is some(day)
      and day <= meeting
  }
}

spec fn took_effect(proxy: Proxy, terms: Terms) -> Bool {
  unit = terms.roll.get(proxy.unit) else return false
  (any owner in unit.owners { proxy.signers.has(owner) })
    and (terms.rules.signed_by is :any_owner
      or every owner in unit.owners { proxy.signers.has(owner) })
    and proxy.signed <= terms.meeting
}

spec fn owns_a_unit(name: Text, roll: Roll) -> Bool {
  any _, unit in roll { unit.owners.has(name) }
}
