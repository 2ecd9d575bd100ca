// What one address gets from a name's rules, in the order of RFC 7208. The claims about senders
// rest on this, so it calls none of the code that judges them.
part of policies

pub spec fn Policies.verdict(self, name: Name, address: Rank) -> Verdict {
  opaque
  @outcome(@rules_of(name), address, 10).0
}

spec fn Policies.rules_of(self, name: Name) -> [Rule] { @rules.get(name) else [] }

// The verdict, and how many lookups are left after it.
spec fn Policies.outcome(self, rules: [Rule], address: Rank, allowed: Int) -> (Verdict, Int) {
  claim result.1 <= allowed
  decreases (max(allowed, 0), rules.size)

  rule = rules.first() else return (:neutral, allowed)
  if rule.needs_lookup and allowed <= 0 { return (:permerror, allowed) }

  left = if rule.needs_lookup { allowed - 1 } else { allowed }
  match rule.test {
    :all => (rule.verdict, left)
    :listed(addresses) if addresses.has(address) => (rule.verdict, left)
    :listed(_) => @outcome(rules[1..], address, left)
    :include(target) => {
      (verdict, still_left) = @outcome(@rules_of(target), address, left)
      match verdict {
        :pass => (rule.verdict, still_left)
        :no_policy | :permerror => (:permerror, still_left)
        :hard_fail | :soft_fail | :neutral => @outcome(rules[1..], address, still_left)
      }
    }
    :redirect(target) => {
      (verdict, still_left) = @outcome(@rules_of(target), address, left)
      (if verdict is :no_policy { :permerror } else { verdict }, still_left)
    }
  }
}
