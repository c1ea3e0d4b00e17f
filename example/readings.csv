time,sensor,value
2027-01-08T06:00:00Z,dryer-temp,170.0
2027-01-08T06:00:00Z,melt-pressure,118
2027-01-08T06:15:00Z,dryer-temp,170.5
2027-01-08T06:15:00Z,melt-pressure,120
2027-01-08T06:30:00Z,dryer-temp,171.0
2027-01-08T06:30:00Z,melt-pressure,121
2027-01-08T06:45:00Z,dryer-temp,170.5
2027-01-08T06:45:00Z,melt-pressure,118
2027-01-08T07:00:00Z,dryer-temp,170.0
2027-01-08T07:00:00Z,melt-pressure,120
2027-01-08T07:15:00Z,dryer-temp,170.5
2027-01-08T07:15:00Z,melt-pressure,121
2027-01-08T07:30:00Z,dryer-temp,171.0
2027-01-08T07:30:00Z,melt-pressure,118
2027-01-08T07:45:00Z,dryer-temp,170.5
2027-01-08T07:45:00Z,melt-pressure,120
2027-01-08T08:00:00Z,dryer-temp,170.0
2027-01-08T08:00:00Z,melt-pressure,121
2027-01-08T08:15:00Z,dryer-temp,170.5
2027-01-08T08:15:00Z,melt-pressure,118
2027-01-08T08:30:00Z,dryer-temp,171.0
2027-01-08T08:30:00Z,melt-pressure,120
2027-01-08T08:45:00Z,dryer-temp,182.5
2027-01-08T08:45:00Z,melt-pressure,121
2027-01-08T09:00:00Z,dryer-temp,170.0
2027-01-08T09:00:00Z,melt-pressure,133
2027-01-08T09:15:00Z,dryer-temp,170.5
2027-01-08T09:15:00Z,melt-pressure,135
2027-01-08T09:30:00Z,dryer-temp,171.0
2027-01-08T09:30:00Z,melt-pressure,121
2027-01-08T09:45:00Z,dryer-temp,170.5
2027-01-08T09:45:00Z,melt-pressure,118
2027-01-08T10:00:00Z,dryer-temp,170.0
2027-01-08T10:15:00Z,dryer-temp,170.5
2027-01-08T10:30:00Z,dryer-temp,171.0
2027-01-08T10:30:00Z,melt-pressure,118
2027-01-08T10:45:00Z,dryer-temp,170.5
2027-01-08T10:45:00Z,melt-pressure,120
2027-01-08T11:00:00Z,dryer-temp,170.0
2027-01-08T11:00:00Z,melt-pressure,121
