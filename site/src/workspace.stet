// The design that's being worked on, and what its games show.
import ./rules/report { Report }
import ./samples/samples { Sample }

pub var design = Sample.five_ages.design()

pub live report = Report.of(@design)
