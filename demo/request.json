{
  "registrar": "Acme Names",
  "zone": "Ample.COM.",
  "ttl": 60,
  "hosts": ["NS1.ample.com", "ns.example.com"],
  "glue": [{ "name": "ns.example.com", "ttl": 3600, "address": "192.0.2.53" }]
}
