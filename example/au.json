{"result":[{"scriptId":"86","url":"file:///shop/cart.js","functions":[{"functionName":"","ranges":[{"startOffset":0,"endOffset":1061,"count":1}],"isBlockCoverage":true},{"functionName":"Cart","ranges":[{"startOffset":99,"endOffset":179,"count":1}],"isBlockCoverage":true},{"functionName":"add","ranges":[{"startOffset":183,"endOffset":359,"count":2},{"startOffset":236,"endOffset":290,"count":0}],"isBlockCoverage":true},{"functionName":"remove","ranges":[{"startOffset":363,"endOffset":537,"count":0}],"isBlockCoverage":false},{"functionName":"subtotal","ranges":[{"startOffset":541,"endOffset":686,"count":1},{"startOffset":619,"endOffset":665,"count":2}],"isBlockCoverage":true},{"functionName":"shipping","ranges":[{"startOffset":690,"endOffset":969,"count":1},{"startOffset":734,"endOffset":788,"count":0},{"startOffset":859,"endOffset":925,"count":0},{"startOffset":949,"endOffset":968,"count":0}],"isBlockCoverage":true},{"functionName":"total","ranges":[{"startOffset":973,"endOffset":1031,"count":1}],"isBlockCoverage":true}]}]}
