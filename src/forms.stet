// The parts of forms that several modules' routes share.
import server/http
import ./words { Title }

pub data NewTitleForm is http.Form { title: Title, form_id: Text? = none }
pub data RenameForm is http.Form { title: Title, form_id: Unused? = none }

// A hidden field that belongs to a similar form, and means nothing in this one. It's declared only
// so that it still gets 400 if it's sent twice or isn't UTF-8, which an unknown field wouldn't.
pub type Unused = distinct Text
