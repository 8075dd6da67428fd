// The forms for a production's or a scene's title, and what routes do with a field that isn't
// theirs.
import server/http
import ./words { Title }

// The hidden field of a route's twin, as `form_id` is for renaming. Its value can't be used. It's
// only declared so that one that's sent twice, or isn't UTF-8, gets 400 from both routes.
pub type Unused = distinct Text

pub data NewTitleForm is http.Form { title: Title, form_id: Text? = none }
pub data RenameForm is http.Form { title: Title, form_id: Unused? = none }
