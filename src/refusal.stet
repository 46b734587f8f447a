// Why a call has no result, as its caller is told.
import json { Json }

pub type Code = invalid | unknown_shaft | imprecise | too_long | busy | shutting_down

pub data Refusal is Json { code: Code, message: Text }

pub fn invalid(message: Str) -> Refusal { Refusal { code: :invalid, message } }
