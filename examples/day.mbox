From fx@alder.example Thu Jan  7 09:05:00 2027
From: Alder Bank <fx@alder.example>
To: treasury@example.com
Date: Thu, 7 Jan 2027 09:05:00 +0000
Subject: Rates
MIME-Version: 1.0
Content-Type: multipart/mixed; boundary="sheet"

--sheet
Content-Type: text/plain

Our rates are attached.
--sheet
Content-Type: text/csv
Content-Disposition: attachment; filename="rates.csv"

pair,bid,ask,time
EUR/USD,1.0850,1.0852,2027-01-07T09:00:00Z
USD/JPY,149.51,149.54,2027-01-07T09:04:00Z
USD/MXN,17.120,17.126,2027-01-07T09:02:00Z
USD/TRY,32.10,32.14,2027-01-07T09:03:00Z
--sheet--

From rates@birch.example Thu Jan  7 10:35:00 2027
From: Birch Markets <rates@birch.example>
To: treasury@example.com
Date: Thu, 7 Jan 2027 10:35:00 +0000
Subject: Rates
MIME-Version: 1.0
Content-Type: multipart/mixed; boundary="sheet"

--sheet
Content-Type: text/plain

Our rates are attached.
--sheet
Content-Type: text/csv
Content-Disposition: attachment; filename="rates.csv"

pair,bid,ask,time
EUR/GBP,0.8541,0.8544,2027-01-07T10:30:00Z
GBP/JPY,189.88,189.95,2027-01-07T10:20:00Z
USD/TRY,32.41,32.45,2027-01-07T10:31:00Z
--sheet--

