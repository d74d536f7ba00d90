name,after,becomes
Tesco,,
Penrhyn Avenue,,
Coventry,,
Birmingham,,
