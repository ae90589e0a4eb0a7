Hindsight Mutual Revised policy schedule Policy 1001, document 5 Issued Mar 1, 2027 Maya Okafor 8 Linden Avenue Policy year: Sep 1, 2026 – Aug 31, 2027 Why this supersedes document 4 Entered: Policy canceled, from Nov 1, 2026. No longer made sense: Moved to 41 Canal Street, City center, from Nov 14, 2026. Dropped. No longer made sense: Engagement ring (Jewelry) added at $6,500, from Dec 12, 2026. Dropped. No longer made sense: Deductible set to $1,000, from Jan 20, 2027. Dropped. Cover at the start of the year At 8 Linden Avenue, Suburbs, with a deductible of $500. Furniture (Home contents), insured for $38,000 $304.00 a year Cello (Instrument), insured for $12,000 $180.00 a year Laptop (Electronics), insured for $1,900 $57.00 a year Policy fee $36.50 a year Changes to that cover Policy canceled Nov 1, 2026 The premium Period Days Old yearly rate New yearly rate Difference Sep 1, 2026 – Oct 31, 2026 61 $577.50 $577.50 $0.00 Nov 1, 2026 – Nov 13, 2026 13 $577.50 $0.00 −$20.57 Nov 14, 2026 – Dec 11, 2026 28 $793.90 $0.00 −$60.90 Dec 12, 2026 – Jan 19, 2027 39 $957.70 $0.00 −$102.33 Jan 20, 2027 – Aug 31, 2027 224 $847.15 $0.00 −$519.90 Premium for the year $96.51 Billed before this $800.21 Refund $703.70
