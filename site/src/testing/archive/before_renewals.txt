Hindsight Mutual Policy schedule Policy 1001, document 1 Issued Sep 1, 2026 Maya Okafor 8 Linden Avenue Policy year: Sep 1, 2026 – Aug 31, 2027 Cover at the start of the year At 8 Linden Avenue, Suburbs, with a deductible of $500. Furniture (Home contents), insured for $38,000 $304.00 a year Cello (Instrument), insured for $12,000 $180.00 a year Laptop (Electronics), insured for $1,900 $57.00 a year Policy fee $36.50 a year The premium Period Days Old yearly rate New yearly rate Difference Sep 1, 2026 – Aug 31, 2027 365 $0.00 $577.50 +$577.50 Premium for the year $577.50 Billed before this $0.00 Charge $577.50
Hindsight Mutual Revised policy schedule Policy 1001, document 2 Issued Dec 12, 2026 Maya Okafor 8 Linden Avenue Policy year: Sep 1, 2026 – Aug 31, 2027 Why this supersedes document 1 Entered: Engagement ring (Jewelry) added at $6,500, from Dec 12, 2026. Cover at the start of the year At 8 Linden Avenue, Suburbs, with a deductible of $500. Furniture (Home contents), insured for $38,000 $304.00 a year Cello (Instrument), insured for $12,000 $180.00 a year Laptop (Electronics), insured for $1,900 $57.00 a year Policy fee $36.50 a year Changes to that cover Engagement ring (Jewelry) added at $6,500 Dec 12, 2026 The premium Period Days Old yearly rate New yearly rate Difference Sep 1, 2026 – Dec 11, 2026 102 $577.50 $577.50 $0.00 Dec 12, 2026 – Aug 31, 2027 263 $577.50 $694.50 +$84.31 Premium for the year $661.81 Billed before this $577.50 Charge $84.31
Hindsight Mutual Revised policy schedule Policy 1001, document 3 Issued Jan 20, 2027 Maya Okafor 8 Linden Avenue Policy year: Sep 1, 2026 – Aug 31, 2027 Why this supersedes document 2 Entered: Deductible set to $1,000, from Jan 20, 2027. Cover at the start of the year At 8 Linden Avenue, Suburbs, with a deductible of $500. Furniture (Home contents), insured for $38,000 $304.00 a year Cello (Instrument), insured for $12,000 $180.00 a year Laptop (Electronics), insured for $1,900 $57.00 a year Policy fee $36.50 a year Changes to that cover Engagement ring (Jewelry) added at $6,500 Dec 12, 2026 Deductible set to $1,000 Jan 20, 2027 The premium Period Days Old yearly rate New yearly rate Difference Sep 1, 2026 – Dec 11, 2026 102 $577.50 $577.50 $0.00 Dec 12, 2026 – Jan 19, 2027 39 $694.50 $694.50 $0.00 Jan 20, 2027 – Aug 31, 2027 224 $694.50 $615.54 −$48.46 Premium for the year $613.35 Billed before this $661.81 Refund $48.46
