// The page's keys in the browser's storage. If one changed, what people have stored would be lost.
pub const glider = "glider"
pub const shelf = "put-aside"
