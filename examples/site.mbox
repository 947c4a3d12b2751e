From pump-7@example.com Thu Jan  7 08:02:00 2027
From: pump-7@example.com
Subject: Upload 1
Message-ID: <1@example.com>
MIME-Version: 1.0
Content-Type: multipart/mixed; boundary=part

--part
Content-Type: text/plain

The log is attached.
--part
Content-Type: application/octet-stream
Content-Disposition: attachment; filename=a.slog
Content-Transfer-Encoding: base64

U0xPRwEGcHVtcC034NQDgOCl+a40AgR0ZW1wBXZvbHRzAwAqGODUAywY4NQDLBYtFUgk
--part--

From pump-7@example.com Thu Jan  7 08:03:00 2027
From: pump-7@example.com
Subject: Upload 2
Message-ID: <2@example.com>
MIME-Version: 1.0
Content-Type: multipart/mixed; boundary=part

--part
Content-Type: text/plain

The log is attached.
--part
Content-Type: application/octet-stream
Content-Disposition: attachment; filename=b.slog
Content-Transfer-Encoding: base64

U0xPRwEGcHVtcC034NQD4LSp+a40AgR0ZW1wBXZvbHRzAwAsGODUAzIW4NQDLhZttnOo
--part--

From pump-7@example.com Thu Jan  7 08:30:00 2027
From: pump-7@example.com
Subject: Upload 3
Message-ID: <3@example.com>
MIME-Version: 1.0
Content-Type: multipart/mixed; boundary=part

--part
Content-Type: text/plain

The log is attached.
--part
Content-Type: application/octet-stream
Content-Disposition: attachment; filename=c.slog
Content-Transfer-Encoding: base64

U0xPRwEGcHVtcC034NQDwM6T+q40AgR0ZW1wBXZvbHRzAQAHGEgOVTI=
--part--

From pump-7@example.com Thu Jan  7 08:32:00 2027
From: pump-7@example.com
Subject: Upload 4
Message-ID: <4@example.com>
MIME-Version: 1.0
Content-Type: multipart/mixed; boundary=part

--part
Content-Type: text/plain

The log is attached.
--part
Content-Type: application/octet-stream
Content-Disposition: attachment; filename=d.slog
Content-Transfer-Encoding: base64

U0xPRwEGcHVtcC034NQDoKOX+q40AgR0ZW1wBXZvbHRzAgAFGODUAw==
--part--

