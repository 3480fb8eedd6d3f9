// The glider that's being worked on.
import ./rules/samples { Sample }
import ./rules/survey { Survey }

pub var glider = Sample.trainer.build()
pub live figures = Survey(@glider)
