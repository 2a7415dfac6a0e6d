// One line of a notebook's history.
import ./notebook { Figures, Reason }

pub type Action = logged(Figures) | confirmed(Figures) | sent_back(Reason)

pub data Event { at: Moment, user_id: Text, step: Size, action: Action }
