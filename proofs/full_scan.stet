// Step 2: what it takes for a document's tokens to match a full scan. A call only has to show that
// each token is fresh or carried over.

part of relex

// A token's scan, with the position and the state that it starts in.
spec data Entry<Token: Owned, State: Owned> { scan: Scan<Token, State>, start: Int, state: State }

spec fn entry_at<Token: Owned, State: Owned>(
  tokens: TokenList<Token, State>,
  index: Int,
) -> Entry<Token, State> {
  require 0 <= index < tokens.count()

  Entry {
    scan: tokens.scan_at(index),
    start: tokens.start_at(index),
    state: tokens.state_at(index),
  }
}

// Whether a token is what the scanner returns there.
spec fn Entry.is_fresh(self, text: [u8], scanner: Scanner<Token, State>) -> Bool {
  0 <= @start <= text.size
    and scans_as(text[@start..], is_line_start(text, @start), @state, scanner, @scan)
}

// Whether a token is the only one that the scanner could return there. Unlike `is_fresh`, it
// doesn't say that the scanner would return at all, so keeping an old token needs no proof of that.
spec fn Entry.is_current(self, text: [u8], scanner: Scanner<Token, State>) -> Bool {
  0 <= @start <= text.size
    and is_only_answer(text[@start..], is_line_start(text, @start), @state, scanner, @scan)
}

// Whether a token is the old one at `old_index`, in an equal state and with the same text in view.
// What it was told about the start of a line is as true as it was.
spec fn Entry.is_carried_over<Token: Owned + Copy + Equal, State: Owned + Copy + Equal>(
  self,
  text: [u8],
  was: Document<Token, State>,
  old_index: Int,
) -> Bool {
  if not (0 <= old_index < was.token_count()) { return false }
  old_start = was.tokens.start_at(old_index)
  identical(@scan, was.tokens.scan_at(old_index))
    and @state == was.tokens.state_at(old_index)
    and 0 <= @start <= text.size
    and 0 <= old_start <= was.bytes().size
    and look_the_same(text[@start..], was.bytes()[old_start..], @scan.looked)
    and if @scan.agrees_with(is_line_start(was.bytes(), old_start)) {
      @scan.agrees_with(is_line_start(text, @start))
    }
}

// Whether a token is fresh, or else is carried over from any old one.
spec fn Entry.is_accounted_for<Token: Owned + Copy + Equal, State: Owned + Copy + Equal>(
  self,
  text: [u8],
  was: Document<Token, State>,
  scanner: Scanner<Token, State>,
) -> Bool {
  opaque

  @is_fresh(text, scanner)
    or any old_index in 0..was.token_count() { @is_carried_over(text, was, old_index) }
}

// The same for each of the first `count` tokens.
spec fn are_accounted_for<Token: Owned + Copy + Equal, State: Owned + Copy + Equal>(
  tokens: TokenList<Token, State>,
  count: Int,
  text: [u8],
  was: Document<Token, State>,
  scanner: Scanner<Token, State>,
) -> Bool {
  0 <= count <= tokens.count()
    and every index in 0..count { entry_at(tokens, index).is_accounted_for(text, was, scanner) }
}

// Whether every token is fresh.
internal spec fn Document.is_full_scan(self, scanner: Scanner<Token, State>) -> Bool {
  every index in 0..@token_count() { entry_at(@tokens, index).is_fresh(@bytes(), scanner) }
}

// Whether every token is current.
internal spec fn Document.is_up_to_date(self, scanner: Scanner<Token, State>) -> Bool {
  every index in 0..@token_count() { entry_at(@tokens, index).is_current(@bytes(), scanner) }
}

// A fresh token is current, if the scanner depends only on what it saw. So a new document is up to
// date.
internal proof fn full_scan_is_up_to_date<Token: Owned + Copy + Equal, State: Owned + Copy + Equal>(
  document: Document<Token, State>,
  scanner: Scanner<Token, State>,
) {
  require document.is_full_scan(scanner)
  claim if depends_only_on_what_it_saw(scanner) { document.is_up_to_date(scanner) }
}

// A token that's carried over from a current one is current.
proof fn carried_over_is_current<Token: Owned + Copy + Equal, State: Owned + Copy + Equal>(
  entry: Entry<Token, State>,
  text: [u8],
  was: Document<Token, State>,
  old_index: Int,
  scanner: Scanner<Token, State>,
) {
  require entry.is_carried_over(text, was, old_index), was.is_up_to_date(scanner)
  claim entry.is_current(text, scanner)
}

// So a document stays up to date through any call that accounts for all of its tokens.
internal proof fn stays_up_to_date<Token: Owned + Copy + Equal, State: Owned + Copy + Equal>(
  now: Document<Token, State>,
  was: Document<Token, State>,
  scanner: Scanner<Token, State>,
) {
  require are_accounted_for(now.tokens, now.token_count(), now.bytes(), was, scanner)
  claim if depends_only_on_what_it_saw(scanner) and was.is_up_to_date(scanner) {
    now.is_up_to_date(scanner)
  }

  if depends_only_on_what_it_saw(scanner) and was.is_up_to_date(scanner) {
    prove every index in 0..now.token_count() {
      entry_at(now.tokens, index).is_current(now.bytes(), scanner)
    } by {
      entry = entry_at(now.tokens, index)
      prove every old_index in 0..was.token_count() {
        if entry.is_carried_over(now.bytes(), was, old_index) {
          entry.is_current(now.bytes(), scanner)
        }
      } by {
        carried_over_is_current(entry, now.bytes(), was, old_index, scanner)
      }
    }
  }
}

// A document that's up to date has the same tokens as a full scan of its text.
internal proof fn agrees_with_full_scan<Token: Owned + Copy + Equal, State: Owned + Copy + Equal>(
  a: Document<Token, State>,
  b: Document<Token, State>,
  scanner: Scanner<Token, State>,
) {
  require a.bytes() == b.bytes() and identical(a.initial_state(), b.initial_state())
  claim if a.is_up_to_date(scanner) and b.is_full_scan(scanner) { a.tokens.is_same_as(b.tokens) }

  if a.is_up_to_date(scanner) and b.is_full_scan(scanner) {
    first_tokens_agree(a, b, scanner, min(a.token_count(), b.token_count()))
    starts_rise(a.tokens)
    starts_rise(b.tokens)
    prove a.token_count() == b.token_count()
  }
}

proof fn first_tokens_agree<Token: Owned + Copy + Equal, State: Owned + Copy + Equal>(
  a: Document<Token, State>,
  b: Document<Token, State>,
  scanner: Scanner<Token, State>,
  count: Int,
) {
  require a.bytes() == b.bytes() and identical(a.initial_state(), b.initial_state())
  require a.is_up_to_date(scanner) and b.is_full_scan(scanner)
  require 0 <= count <= min(a.token_count(), b.token_count())
  decreases count
  claim every index in 0..count { identical(a.tokens.scan_at(index), b.tokens.scan_at(index)) }
  claim every index in 0..=count { a.tokens.start_at(index) == b.tokens.start_at(index) }

  if count > 0 { first_tokens_agree(a, b, scanner, count - 1) }
}
