// What the commands about debts print, in words or as JSON.
import json { Json }
import ./explanations { coins, paragraph }
import ./standings { Debtors, Entry, Settlement, Standing, Statement }

pub type DebtReport =
  | debtors(Debtors)
  | statement(Statement)
  | collected(Settlement)
  | waived(Settlement)

pub fn DebtReport.render(self, as_json: Bool) -> Text {
  if as_json { "{json.pretty(@to_json())}\n" } else { paragraph(@lines()) }
}

fn DebtReport.lines(self) -> List<Text> {
  match self {
    :debtors(debtors) =>
      debtors.standings.map(each => tell_standing(each)) + ["Total owed: {coins(debtors.total)}."]
    :statement(statement) =>
      statement.entries.map(each => tell_entry(each)) + [tell_standing(statement.standing)]
    :collected(done) => [tell_collected(done), tell_standing(done.standing)]
    :waived(done) => ["Waived {coins(done.coins)}.", tell_standing(done.standing)]
  }
}

fn tell_collected(settlement: Settlement) -> Text {
  if settlement.coins == 0 { return "Nothing to collect." }
  "Collected. Remove {coins(settlement.coins)} from {settlement.standing.player}."
}

fn tell_standing(standing: Standing) -> Text {
  "{standing.player} owes {coins(standing.owes)} and holds {standing.holds.with_commas()}."
}

fn tell_entry(entry: Entry) -> Text {
  sign = if entry.kind.raises_debt { "+" } else { "-" }
  change = "Event {entry.event}: {sign}{entry.coins.with_commas()}, {entry.kind.words}"
  if entry.purchase is some(purchase) { "{change} {purchase}" } else { change }
}

fn DebtReport.to_json(self) -> Text {
  match self {
    :debtors(debtors) => json.encode(debtors)
    :statement(statement) => standing_with(statement.standing, "entries", statement.entries)
    :collected(done) => standing_with(done.standing, "collected", done.coins)
    :waived(done) => standing_with(done.standing, "waived", done.coins)
  }
}

fn standing_with<T: Json>(standing: Standing, name: Str, value: T) -> Text {
  Standing { player, owes, holds } = standing
  json.object()
    .put("player", player)
    .put("owes", owes)
    .put("holds", holds)
    .put(name, value)
    .finish()
}
