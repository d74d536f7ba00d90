name,english,welsh
Heading,TEMPORARY ROAD CLOSURE,CAU FFORDD DROS DRO
Reference,Reference: {reference},Cyfeirnod: {reference}
Closure,Notice is given under section 14 of the Road Traffic Regulation Act 1984 that no vehicle may travel on {streets} in {town}.,Rhoddir hysbysiad o dan adran 14 o Ddeddf Rheoleiddio Traffig Ffyrdd 1984 na chaiff unrhyw gerbyd deithio ar {streets} yn {town}.
Dates,The closure runs from {start_date} to {end_date}.,Bydd y cyfnod cau yn para o {start_date} tan {end_date}.
Hours,It applies from {start_time} to {end_time} each day.,Bydd mewn grym o {start_time} tan {end_time} bob dydd.
Reason,Reason: {reason},Rheswm: {reason}
Diversion,Traffic will be diverted via {diversions}.,Caiff traffig ei ddargyfeirio ar hyd {diversions}.
Access,Access: {access},Mynediad: {access}
Other information,{other},{other}
Contact,"For more information, call {phone}.","Am ragor o wybodaeth, ffoniwch {phone}."
