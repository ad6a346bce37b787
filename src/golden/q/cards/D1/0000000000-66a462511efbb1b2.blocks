LN™½	uZëay, ë0[ÜQ=j p'eïtà{…~yM^ñ`|úÜy