# nightcalls

A Stet package that keeps only the patches of time and pitch that rise above a marsh's background noise, so that a field recorder lasts the season.
