// One message of the portal.
import server/store

pub type Message { pub readonly revision: Int }

pub Message is store.Row
