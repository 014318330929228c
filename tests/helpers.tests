import upstream { Pool }

pub type Step = cutout | red | blue | shadow
pub type TestPool = Pool<Step>

pub const night = 0
pub const editor = 9
