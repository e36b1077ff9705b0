# untilempty

A Stet package that forecasts when a rising or falling level will reach its limit.
