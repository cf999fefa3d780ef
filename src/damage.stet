// The files hold something that no kill or power failure could have left in them.
pub data Damage { what: Text }
