From fx@alder.example Thu Jan  7 09:05:00 2027
From: Alder Bank <fx@alder.example>
To: treasury@example.com
Date: Thu, 7 Jan 2027 09:05:00 +0000
Subject: Rates
MIME-Version: 1.0
Content-Type: multipart/mixed; boundary="sheet"

--sheet
Content-Type: text/plain

Our rates are attached.
--sheet
Content-Type: text/csv
Content-Disposition: attachment; filename="rates.csv"

pair,bid,ask,time
EUR/USD,1.0850,1.0852,2027-01-07T09:00:00Z
USD/JPY,149.50,149.53,2027-01-07T09:00:00Z
USD/TRY,32.10,32.14,2027-01-07T09:00:00Z
--sheet--

From rates@birch.example Thu Jan  7 15:05:00 2027
From: Birch Markets <rates@birch.example>
To: treasury@example.com
Date: Thu, 7 Jan 2027 15:05:00 +0000
Subject: Rates
MIME-Version: 1.0
Content-Type: multipart/mixed; boundary="sheet"

--sheet
Content-Type: text/plain

Our rates are attached.
--sheet
Content-Type: text/csv
Content-Disposition: attachment; filename="rates.csv"

pair,bid,ask,time
EUR/USD,1.0890,1.0892,2027-01-07T15:00:00Z
USD/JPY,150.10,150.13,2027-01-07T15:00:00Z
--sheet--

From desk@cedar.example Thu Jan  7 17:05:00 2027
From: Cedar Capital <desk@cedar.example>
To: treasury@example.com
Date: Thu, 7 Jan 2027 17:05:00 +0000
Subject: Rates
MIME-Version: 1.0
Content-Type: multipart/mixed; boundary="sheet"

--sheet
Content-Type: text/plain

Our rates are attached.
--sheet
Content-Type: text/csv
Content-Disposition: attachment; filename="rates.csv"

pair,bid,ask,time
EUR/USD,1.0910,1.0912,2027-01-07T17:00:00Z
USD/JPY,105.40,105.43,2027-01-07T17:00:00Z
--sheet--

