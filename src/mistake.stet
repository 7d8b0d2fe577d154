// Why a typed line or a sheet's file is refused, in words for the user.
pub data Mistake { message: Text }
