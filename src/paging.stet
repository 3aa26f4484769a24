// Each list is sent in parts. A reply's `next` is passed as ?from= to get the one after it.
import json { Json }
import server/http

pub type Limit = Int where 1 <= it <= 200

pub data Wanted is http.Query { from: Text = "", limit: Limit = 50 }

pub data Listed<T> { items: List<T>, next: Text? }
pub Listed<T: Json> is Json { writes_null = true }
