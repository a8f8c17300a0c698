PC01NAMEAdaSTMPa