// One line of a notebook's history.
import ./notebook { Figures, Reason, TopUp }

pub type Action =
  | logged(Figures)
  | confirmed(Figures)
  | sent_back(Reason)
  | asked(TopUp)
  | withdrew
  | granted(TopUp)
  | declined(Reason)
  | took_back(TopUp)

pub data Event { at: Moment, user_id: Text, step: Size, action: Action }
