// What the table of moves turns an SPF policy into.
part of moves

// Returns the mention once for each of its server's replacements, or as it is if that doesn't move.
pub fn Moves.apply_to_mention(self, mention: Mention) -> List<Mention> {
  servers = @destinations.get(mention.server) else return [mention]
  servers.keys().map(server => Mention { ..mention, server })
}

// Whether the new texts are the old ones, with each server in their policies moved.
fn Moves.explain_texts(self, was: Set<Value>, now: Set<Value>) -> Bool {
  claim if result { @rule_for_explain_texts(was, now) }

  if now.size > was.size { return false }
  if was.filter(text => not is_policy(text)) != now.filter(text => not is_policy(text)) {
    return false
  }

  prove every text in was {
    is_policy(text) or (now.has(text) and @rule_has_heirs(was, now, text))
  }

  prove every text in now {
    is_policy(text) or (was.has(text) and @rule_has_sources(was, now, text))
  }

  // Policies that are alike each need one of their own on the other side.
  old_policies = read_policies(was)
  new_policies = read_policies(now)
  old_texts = was.keys()
  new_texts = now.keys()
  for from, old_words in old_policies {
    invariant every done, _ in old_policies { _rest.has(done) or @rule_has_heirs(was, now, done) }

    heirs = new_texts.count(
      to => new_policies.get(to) is some(words) and @explain_policy(old_words, words)
    )
    prove heirs <= now.keys().count(to => @rule_text_becomes(from, to))
    if heirs < count_alike(was, from) { return false }
  }

  for to, new_words in new_policies {
    invariant every done, _ in new_policies { _rest.has(done) or @rule_has_sources(was, now, done) }

    sources = old_texts.count(
      from => old_policies.get(from) is some(words) and @explain_policy(words, new_words)
    )
    prove sources <= was.keys().count(from => @rule_text_becomes(from, to))
    if sources < count_alike(now, to) { return false }
  }

  true
}

// Counts the text itself too.
fn count_alike(values: Set<Value>, text: Value) -> Size {
  claim result == rule_for_count_alike(values, text)

  values.count(other => texts.are_alike(other, text))
}

fn read_policies(values: Set<Value>) -> Map<Value, List<Word>> {
  claim every text: Value { result.has(text) == (values.has(text) and is_policy(text)) }
  claim every text, words in result { terms.words(text) returns _ and words == terms.words(text) }

  var policies = Map<Value, List<Word>>()
  for text in values {
    if is_policy(text) { policies[text] = terms.words(text) }
  }

  policies
}

fn Moves.explain_policy(self, was: [Word], now: [Word]) -> Bool {
  claim if result { @rule_for_explain_policy(was, now) }

  // Where servers swap, an old term that stays can't be told from its neighbor's replacement. So
  // this has each place in `now` at which the words so far may end.
  var ends = Set<Size>.of([0])
  for at, word in was {
    invariant every end in ends {
      end <= now.size and @rule_for_explain_policy(was[..at], now[..end])
    }

    ends = Set.of(ends.keys().flat_map(start => @find_ends(word, now, start)))
    if ends.is_empty() { return false }
  }

  ends.has(now.size)
}

// Returns the end of each run of words from `start` that may stand in the old word's place.
fn Moves.find_ends(self, word: Word, now: [Word], start: Size) -> List<Size> {
  claim every end in result {
    start <= end <= now.size and @rule_for_find_ends(word, now[start..end])
  }

  if word.mention is some(mention) and @destinations.get(mention.server) is some(servers) {
    // The old term may stay as one more.
    ends: List<Size> = [start + servers.size, start + servers.size + 1]
    return ends.filter(end => end <= now.size and replaces(now[start..end], mention, servers))
  }

  if now.get(start) is some(next) and next == word { [start + 1] } else { [] }
}

// Whether the words name each of the servers once, and at most the old one besides.
fn replaces(words: [Word], mention: Mention, servers: Set<Field>) -> Bool {
  claim if result { rule_for_replaces(words, mention, servers) }

  var named = Set<Field>()
  for at, word in words {
    invariant every server: Field {
      named.has(server) == any done in words[..at] { done.names(server) }
    }

    invariant rule_names_each_once(words[..at])

    heir = word.mention else return false
    is_expected = heir.server == mention.server or servers.has(heir.server)
    if heir.frame != mention.frame or not is_expected or not named.add(heir.server) { return false }
  }

  named.has_all(servers)
}

// Whether the new file has what each moved term needs of its replacement hosts.
fn Plan.supports_policies(self, was: Set<Value>) -> Bool {
  claim if result { @moves.rule_for_supports_policies(@after, was) }

  terms.mentions(was).all(mention => {
    :host(host) = mention.server else return true
    @moves.replacements(host).all(to => supplies(@after, to, mention.need))
  })
}

// A host that the file doesn't speak for is taken to have what's needed.
fn supplies(zone: Zone, host: Name, need: Need) -> Bool {
  claim result == rule_for_supplies(zone, host, need)

  match need {
    :address => has_address(zone, host)
    :mx_record => not look_up(zone, host, :mx).answer.is_failure()
    :one_policy => {
      answer = look_up(zone, host, :txt).answer
      answer.is_elsewhere() or answer.values().count(is_policy) == 1
    }
  }
}
