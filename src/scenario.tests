pub fn cues_of(faults: [Fault]) -> List<Cue> { faults.map(fault => Cue.fault(fault)) }
