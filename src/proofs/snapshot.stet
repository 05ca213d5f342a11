// Why a snapshot has as many guessed stages as were counted in the log.
part of snapshot

// Cutting the deals at a day leaves just the stages that were in use by then.
proof fn cutting_keeps_stages(whole: [Deal], cut: [Deal], stage: Int, day: Day) {
  spec opened = whole.filter(deal => deal.opened() <= day)

  require cut.size == opened.size
  require every at, deal in opened { cut[at].changes == deal.known_on(day) }

  claim is_in_use(stage, cut, none) == is_in_use(stage, whole, day)
}
