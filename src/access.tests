// For tests that run commands without signing in.
pub fn supervisor(name: Name) -> User { User { name, is_supervisor: true } }
