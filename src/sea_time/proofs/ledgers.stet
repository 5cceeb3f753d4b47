// Why a ledger can work a spell at a time.
part of ledgers

proof fn an_uncut_spell_is_steady(credits: [Credit], career: Career, spell: Period) {
  require every holding in career.holdings { is_all_or_none(holding.period, spell) }
  require every stretch in career.stretches {
    is_all_or_none(stretch.period, spell) and every credit in credits {
      if credit.handover(stretch) is some(period) { is_all_or_none(period, spell) }
    }
  }

  claim is_steady(credits, career, spell, worth(credits, career, Int(spell.from)))
}

proof fn steady_days_add_up(
  credits: [Credit],
  career: Career,
  spell: Period,
  parts: Int,
  end: Int,
) {
  spec first = Int(spell.from)

  require is_steady(credits, career, spell, parts), first <= end <= Int(spell.to) + 1

  claim total_worth(credits, career, Int(earliest_day), end)
    == total_worth(credits, career, Int(earliest_day), first) + parts * (end - first)

  decreases end - first

  if end > first { steady_days_add_up(credits, career, spell, parts, end - 1) }
}
