// Reads what the computers showed in a finished run.
import ../ledger { Entry }
import ../lounge { Run }
import ../ring { Computer, Message, Millis, Stamp }
import ./samples { delivered_texts, deliveries_in }

pub fn deliveries_of(run: Run, computer: Computer) -> List<Message> {
  deliveries_in(run.journals[computer - 1])
}

pub fn texts_of(run: Run, computer: Computer) -> List<Text> {
  delivered_texts(run.journals[computer - 1])
}

pub fn rings_of(run: Run, computer: Computer) -> List<List<Computer>> {
  run.journals[computer - 1].filter_map(entry => {
    :joined(members) = entry.notice else return none
    members
  })
}

// The end of a computer's journal, from the last time that it joined a ring.
pub fn last_stay_of(run: Run, computer: Computer) -> [Entry] {
  start = run.journals[computer - 1].find_last_where(entry => entry.notice is :joined(_)) else 0
  run.journals[computer - 1][start..]
}

pub fn learning_times_of(run: Run, computer: Computer) -> List<Millis> {
  run.journals[computer - 1].filter(entry => entry.notice is :learned(_)).map(entry => entry.at)
}

fn all_deliveries(run: Run) -> List<Message> {
  run.journals.flat_map(journal => deliveries_in(journal))
}

// The sender of each message that any computer delivered.
pub fn senders_by_stamp(run: Run) -> Map<Stamp, Computer> {
  Map.of(all_deliveries(run), message => (message.stamp, message.sender))
}

pub fn delivered_ids(run: Run) -> Set<Int> {
  Set.of(all_deliveries(run).map(message => message.event.id))
}

pub fn count_safe(entries: [Entry]) -> Int {
  entries.sum(entry => if entry.notice is :safe(first, last) { last - first + 1 } else { 0 })
}
