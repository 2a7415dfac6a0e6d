// Small things that several screens draw.
import avatar { Avatar }
import extra/data_table { Query }
import ../../share/amounts { mg }
import ../../share/run_names { with_top_up_purpose }
import ../../src/notebook { TopUp }
import ../../src/report { Stage }

pub view StudentLink(id: Str, name: Str) {
  <span class="person"><Avatar name={name}/><a href="/students/{id}">{name}</a></span>
}

pub view WithNote(text: Str, note: Str) {
  <div>
    {text}
    if not note.is_blank() { <small class="note">"“{note}”"</small> }
  </div>
}

// A table otherwise has pages of 25 rows, even if it has no footer to turn them with.
pub fn on_one_page(query: Query, row_count: Int) -> Query {
  query.with_page_size(max(1, row_count))
}

// As in "500 mg", or "500 mg for step 1, run 2".
pub fn describe_top_up(top_up: TopUp) -> Text {
  with_top_up_purpose(mg(top_up.amount), top_up.step, top_up.run)
}

pub table tone_of(stage: Stage) -> Literal {
  :short or :sent_back                => "danger"
  :top_up_asked                       => "warning"
  :at_bench or :awaiting_confirmation => "primary"
  :ready or :finished                 => "success"
}
