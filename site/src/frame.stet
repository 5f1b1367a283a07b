// Which parts of the page are open.

pub type Popup = limits | loader

pub var popup: Popup? = none

pub fn open(wanted: Popup) { @popup = wanted }

pub fn close() { @popup = none }
