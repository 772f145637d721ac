// The stages of a fit.
import json { Json }
import sql { Row }

pub type Status = proposed | confirmed | rejected | withdrawn
pub Status is Json
pub Status is Row
