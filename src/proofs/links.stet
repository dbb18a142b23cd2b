// What the steps of `Names.find` know about the candidates that they pass to each other.
part of links

spec fn Candidates.has(self, at: Size) -> Bool { @namesakes.has(at) or @literal.has(at) }

spec fn Names.shares_mark(self, at: Size, name: Str) -> Bool {
  at < @texts.size and @mark_of(name) is not none and @mark_of(@texts[at]) == @mark_of(name)
}
