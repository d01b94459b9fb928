// The small types that rows and requests are made of.
import server/account

pub type IdentityId = distinct Text
pub type AccountId = distinct Text

// An id from `tx.new_id()`. Later ones sort after earlier ones even if the clock goes back, so
// these decide which of two things happened first, and times are only for people to read.
pub type Stamp = Text

// An issuer, a subject or an employer, spelled exactly as the front end reports it.
pub type Label = Text where 1 <= it.size <= 255
pub type Address = Text where account.is_email(it), "must be an email address"

// The name of a group or a setting. Each has just one spelling.
pub type Name = Text
  where 1 <= it.size <= 100 and is_name(it), "must have 1 to 100 of a-z, 0-9 and . _ - :"

fn is_name(text: Str) -> Bool {
  text.bytes.all(byte => byte is 'a'..='z' | '0'..='9' | '.' | '_' | '-' | ':')
}

pub type Value = Text where it.size <= 1000

pub table Role | rank: Int {
  viewer       | 1
  member       | 2
  admin        | 3
  owner        | 4
}

pub type PageSize = Int where 1 <= it <= 200
