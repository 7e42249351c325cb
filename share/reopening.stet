// What the Updates screen and the email both say to someone whose account has been reopened.
pub const message = "Your account was closed, and is open again. Your coming days, your turns in line and any space that you held were given up, so you need to ask again."
