// What the page has to say about the player's last step, until they take another.
import ./address
import ./advice { Remark }

pub var latest: Remark? = if address.is_link_broken() { :broken_link } else { none }

pub fn make(remark: Remark) { @latest = remark }

pub fn clear() { @latest = none }
