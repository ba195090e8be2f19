# Reading the Serial Plate

A UDP server that decodes appliance serial numbers into factories and build dates.
